import ../samples { ada, at, withdraw }

test "a follow-up that has lost its case is seen to be damaged" {
  var desk = desk_with([ada()], at("11:00"))
  expect desk.has_intact_follow_ups()
  desk.cases.clear()
  expect not desk.has_intact_follow_ups()
}

test "someone's last details are recalled from an older state, and forgotten with their follow-up" {
  var desk = desk_with([ada()], at("08:00"))
  expect not desk.ring_in(:help, "100", at("08:00"))
  desk.mark_paged(desk.pages()[0], at("08:00"))
  desk.ask(:enroll(Enrollment { ..ada(), phone: "200" }), at("09:00"))
  desk.ask(withdraw("ada"), at("09:00"))
  desk.former.clear()
  desk.recall_former()
  desk.review(at("09:00", 5), utc())
  expect desk.cases.is_empty() and desk.latest_details(ada()).phone == "200"

  close = Action { number: 1, by: "s", deed: :closed("well"), requests_seen: 1 }
  expect desk.take_action(close, Arrival(at("09:00", 5)))
  desk.review(at("09:00", 7), utc())
  expect desk.former.is_empty()
}
