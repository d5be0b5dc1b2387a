import ./requests { Absence }
import ./samples { ada, at, march }

fn day(number: Int) -> DayNumber { march(number).day_number() }
fn Member.due_at(edit self, now: Moment) -> List<Due> { @take_due(now, Zone.new_utc()) }
fn enrolled(person: Enrollment, now: Moment) -> Member { Member.new(person, now, Zone.new_utc()) }

test "someone is due once a day, when their hours begin" {
  var member = enrolled(ada(), at("08:00"))
  expect member.due_at(at("08:59:59")).is_empty()
  expect member.due_at(at("09:00")) == [:on(day(1))]
  expect member.due_at(at("08:59", 2)).is_empty()
  expect member.due_at(at("09:00", 2)) == [:on(day(2))]
}

test "the first call is on the day of enrolling, unless the hours are over" {
  expect enrolled(ada(), at("09:59")).next_day == day(1)
  expect enrolled(ada(), at("10:00")).next_day == day(2)
}

test "the days of an outage share a case, which begins on the first that wasn't an absence" {
  person = Enrollment { ..ada(), absences: [Absence { from: march(1), to: march(2) }] }
  var long = enrolled(person, at("08:00")), short = enrolled(person, at("08:00"))
  expect long.due_at(at("08:00", 9)) == [:missed(day(3), day(7)), :on(day(8))]
  expect short.due_at(at("09:00", 3)) == [:on(day(3))]
}
