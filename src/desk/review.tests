import ../samples { ada, at, away, march, withdraw }

test "days that passed with no worker go to staff, even if the person has since withdrawn" {
  var desk = desk_with([ada()], at("08:00"))
  _ = desk.take_requests([withdraw("ada")], at("08:00", 5), utc())
  desk.review(at("08:00", 5), utc())
  expect desk.outcomes() == [:with_staff(:missed(through: march(3))), :with_staff(:out_of_time)]
}

test "a withdrawal doesn't excuse a missed day whose case an earlier request opened" {
  var desk = desk_with([ada()], at("08:00"))
  _ = desk.take_requests([away("ada", 2, 2)], at("08:00", 2), utc())
  _ = desk.take_requests([withdraw("ada")], at("08:00", 3), utc())
  desk.review(at("08:00", 3), utc())
  expect desk.outcomes() == [:with_staff(:out_of_time), :excused(:away)]
}

test "a message during an outage splits its missed days" {
  var desk = desk_with([ada()], at("08:00"))
  _ = desk.take_requests([], at("12:00", 2), utc())
  desk.review(at("09:00", 5), utc())
  expect desk.cases.map(case => case.schedule.day) == [march(1), march(2), march(3), march(5)]
}

test "a late call-in or absence settles a case that ran out while no worker ran" {
  var desk = desk_with([ada()], at("08:00"))
  calls_in = each(true, false)
  if calls_in {
    expect desk.ring_in(:well, "100", at("15:00"))
  } else {
    desk.ask(away("ada", 1, 1), at("15:00"))
  }

  desk.review(at("16:00"), utc())
  expect desk.outcomes() == [if calls_in { :confirmed } else { :excused(:away) }]
}

test "a case is kept until its page has been sent, however old it is" {
  var desk = desk_with([ada()], at("11:00"))
  desk.ask(withdraw("ada"), at("11:00"))
  desk.review(at("09:00", 9), utc())
  expect desk.pages() == [Page { number: 1, topic: :unresolved }]
  desk.mark_paged(desk.pages()[0], at("09:00", 9))
  desk.review(at("09:00", 9), utc())
  expect desk.cases.is_empty()
}
