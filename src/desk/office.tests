import ../samples { ada, at, away, hours, withdraw }

test "an absence excuses its days, even in the middle of a case" {
  var desk = desk_with([ada()])
  desk.ask(away("ada", 1, 2), at("09:05"))
  desk.review(at("09:00", 2), utc())
  expect desk.outcomes() == [:excused(:away), :excused(:away)]
  desk.review(at("09:00", 3), utc())
  expect desk.outcomes() == [:excused(:away), none]
}

test "withdrawing ends the open case, and there are no more" {
  var desk = desk_with([ada()])
  withdrawal = withdraw("ada")
  desk.ask(withdrawal, at("09:05"))
  desk.review(at("09:00", 2), utc())
  expect desk.outcomes() == [:excused(:withdrawn)]
  expect desk.take_requests([withdrawal, away("ada", 1, 1)], at("09:00", 2), utc())
    == ["ada", "ada"]
}

test "enrolling again changes the open case's numbers, and tomorrow's hours" {
  var desk = desk_with([ada()])
  desk.ask(
    :enroll(Enrollment { ..ada(), phone: "200", hours: hours("09:30", "12:00") }),
    at("09:05"),
  )
  desk.review(at("09:30"), utc())
  expect desk.cases is [today]
    and today.person.phone == "200"
    and today.schedule.deadline == at("11:00")
  desk.review(at("09:30", 2), utc())
  expect desk.cases[1].schedule.deadline == at("13:00", 2)
}

test "moving the hours to earlier in the day doesn't skip that day" {
  var desk = desk_with([ada()], at("08:00"))
  desk.ask(:enroll(Enrollment { ..ada(), hours: hours("05:00", "06:00") }), at("08:00"))
  expect desk.outcomes() == [none]
}

test "a second case has the hours that came with it, but longer hours alone don't bring one" {
  var desk = desk_with([ada()])
  desk.ask(away("ada", 1, 1), at("09:05"))
  was_too_late = each(false, true)
  if was_too_late { desk.ask(:enroll(ada()), at("10:00")) }
  desk.ask(:enroll(Enrollment { ..ada(), hours: hours("12:00", "13:00") }), at("10:05"))
  expect desk.fill_lines(at("11:59")) == ""
  expect desk.fill_lines(at("12:00")) == if was_too_late { "" } else { "1 Ada" }
}

test "taking back an absence adds no case if it's only read once the next day's has opened" {
  var desk = desk_with([ada()])
  desk.ask(away("ada", 1, 1), at("09:05"))
  desk.review(at("09:00", 2), utc())
  _ = desk.take_requests([:enroll(ada())], at("09:10"), utc())
  desk.review(at("09:01", 2), utc())
  expect desk.outcomes() == [:excused(:away), none]
}

type Change = leaves | is_home | withdraws | calls_in(calls.Key) | quarter_passes

test "however plans change, nobody who's home in their hours is left excused, or is sought twice" (
  changes: List<Change>,
) {
  var desk = desk_with([ada()]), now = at("09:00"), is_enrolled = true
  for change in changes {
    earlier = desk.outcomes()
    may_get_case =
      now < at("10:00") and (not is_enrolled or earlier.last() is some(some(:excused(_))))
    match change {
      :leaves => if is_enrolled { desk.ask(away("ada", 1, 1), now) }
      :is_home => {
        desk.ask(:enroll(ada()), now)
        is_enrolled = true
        expect desk.outcomes() == if may_get_case { earlier + [none] } else { copy earlier }
      }
      :withdraws => {
        if is_enrolled { desk.ask(withdraw("ada"), now) }
        is_enrolled = false
      }
      :calls_in(key) => _ = desk.ring_in(key, "100", now)
      :quarter_passes => now = min(now + 15m, at("23:00"))
    }

    desk.review(now, utc())
    expect change is :is_home or desk.cases.size == earlier.size
  }
}
