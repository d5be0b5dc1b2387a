import ../samples { ada, at, neighbor }

test "the least time left goes first, and the older case wins a tie" {
  var desk = desk_with([neighbor("Bo", "200", "12:00"), ada(), neighbor("Eve", "300", "10:00")])
  expect desk.fill_lines(at("09:00")) == "1 Ada, 2 Eve"
  desk.end_call(2, :finished, at("09:01"))
  expect desk.fill_lines(at("09:01")) == "2 Bo"
}

test "a call to a contact and a retry go before a first call that has more time" {
  var desk = desk_with([neighbor("Bo", "200", "12:00"), ada(), neighbor("Eve", "300", "09:01")])
  expect desk.fill_lines(at("09:00")) == "1 Eve, 2 Ada"
  for line in [1, 2] { desk.end_call(line, :finished, at("09:01")) }
  expect desk.fill_lines(at("09:11")) == "1 Cy, 2 Ada"
}

test "a contact of two people gets one call at a time" {
  var desk = desk_with([neighbor("Bo", "200", "09:01"), neighbor("Eve", "300", "09:01")])
  expect desk.fill_lines(at("09:00")) == "1 Bo, 2 Eve"
  for line in [1, 2] { desk.end_call(line, :finished, at("09:01")) }
  expect desk.fill_lines(at("09:01")) == "1 Cy"
  desk.end_call(1, :finished, at("09:02"))
  expect desk.fill_lines(at("09:02")) == "1 Di, 2 Cy"
}

test "the next event is a case opening, a retry or a deadline" {
  var desk = desk_with([ada()], at("08:00"))
  expect desk.next_event(at("08:00"), at("23:00"), utc()) == at("09:00")
  expect desk.fill_lines(at("09:00")) == "1 Ada"
  expect desk.next_event(at("09:00"), at("23:00"), utc()) == at("11:00")
  desk.end_call(1, :finished, at("09:01"))
  expect desk.next_event(at("09:01"), at("23:00"), utc()) == at("09:11")
}

test "a call that's already due is the next event, unless it has to wait for a line" {
  var desk = desk_with([ada(), neighbor("Bo", "200", "10:00")])
  expect desk.fill_lines(at("09:00"), 1) == "1 Ada"
  expect desk.next_event(at("09:01"), at("09:02"), utc(2)) == at("09:01")
  expect desk.next_event(at("09:01"), at("09:02"), utc(1)) == at("09:02")
}
