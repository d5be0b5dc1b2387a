import ../samples { ada, at, neighbor }

test "calling in ends the search, and a call that's still ringing is no longer needed" {
  var desk = desk_with([ada()])
  expect desk.fill_lines(at("09:00")) == "1 Ada"
  has_answered = each(false, true)
  if has_answered { desk.hear(1, :human, at("09:00")) }
  expect desk.ring_in(:well, "100", at("09:00"))
  expect desk.cases[0].has_needless_call() == not has_answered
  desk.end_call(1, :hung_up, at("09:01"))
  expect desk.fill_lines(at("09:30")) == "" and desk.outcomes() == [:confirmed]
}

test "calling in counts if no worker was running at the time" {
  var desk = desk_with([ada()], at("08:00"))
  expect desk.ring_in(:well, "100", at("09:30"))
  expect desk.fill_lines(at("15:00")) == "" and desk.outcomes() == [:confirmed]
}

test "help outweighs a confirmation, and staff hear of good news that follows" {
  var desk = desk_with([ada()])
  for key in [calls.Key.well, :help, :well] { expect desk.ring_in(key, "100", at("09:10")) }
  expect desk.outcomes() == [:with_staff(:help)]
  expect desk.pages().map(page => page.topic) == [:help, :found_well]
}

test "a contact who confirmed someone can call back to ask for help for them" {
  var desk = desk_with([neighbor("Bo", "200", "09:01")])
  expect desk.fill_lines(at("09:00")) == "1 Bo"
  desk.end_call(1, :finished, at("09:01"))
  expect desk.fill_lines(at("09:01")) == "1 Cy"
  for key in [calls.Key.well, :help] { expect desk.ring_in(key, "101", at("09:02")) }
  expect desk.outcomes() == [:with_staff(:help)]
}

test "help in the night or from a stranger is paged, and changes no case" {
  var desk = desk_with([ada()])
  expect desk.ring_in(:well, "100", at("09:10"))
  expect not desk.ring_in(:help, each("100", "anonymous"), at("03:00", 2))
  expect desk.outcomes() == [:confirmed] and desk.pages() == [Page { number: 2, topic: :help }]
  desk.mark_paged(desk.pages()[0], at("03:00", 2))
  expect desk.pages().is_empty()
}
