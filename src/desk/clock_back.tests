import bytes
import ../requests { Absence }
import ../samples { ada, at, hours, march }

test "a case that was opened by a wrong clock goes to staff when the clock is corrected" {
  var desk = desk_with([ada()], at("09:00", 20))
  desk.review(at("09:00"), utc())
  expect desk.outcomes()
    == [:with_staff(:missed(through: march(19))), :with_staff(:clock_went_back), none]
}

test "calls resume after a clock that was years ahead is corrected, even if its date wasn't saved" {
  var desk = desk_with([ada()], at("09:00") + 24h * 30_000)
  expect desk.cases.size == 2
  if each(false, true) { desk.last_date = none }
  for now in [at("09:00"), at("09:01")] {
    desk.review(now, utc())
    expect desk.cases[2..] is [case] and case.schedule.day == march(1) and case.is_open()
  }
}

type Jump = forward(Hour) | back(Hour)
type Jumps = List<Jump> where it.size <= 6

// Goes on by the hour until `end`, and counts each day's calls to `phone`. Everyone presses 1.
fn Desk.calls_until(edit self, start: Moment, end: Moment, phone: Str) -> Map<Date, Int> {
  var counts = Map<Date, Int>(), now = start
  while now <= end {
    @review(now, utc())
    while @start_call(now, utc()) is some(call) {
      if call.callee.phone == phone { counts.increment(date_at(now, utc().local)) }
      for signal in signals_of(:presses_1) { @hear(call.line, signal, now) }
      @end_call(call.line, :finished, now)
    }

    now += 1h
  }

  counts
}

test "however the clock goes back a day, I'm rung once on it if my hours allow, and once the next" (
  jumps: Jumps,
  is_away_on_9th: Bool,
) {
  (from, to) = each(("09:00", "10:00"), ("00:00", "23:59"))
  trip = Absence { from: march(9), to: march(9) }
  absences: List<Absence> = if is_away_on_9th { [trip] } else { [] }
  person = Enrollment { ..ada(), hours: hours(from, to), absences }
  var now = at("08:00", 9), desk = desk_with([copy person], at("08:00", 9))
  for jump in [Jump.forward(24)] + jumps {
    was = now
    now += match jump {
      :forward(count) => 1h * count
      :back(count) => -1h * count
    }

    today = date_at(now, utc().local)
    if today < date_at(was, utc().local) {
      var later = bytes.try_decode<Desk>(bytes.encode(desk)) else panic("the state reads back")
      tomorrow = add_days(today, 1)
      counts = later.calls_until(now, tomorrow.at(samples.time_of_day("23:00")), "100")
      for day in [today, tomorrow] {
        if now >= day.at(person.hours.to) { continue }
        expect (counts.get(day) else 0) == if is_away(person, day.day_number()) { 0 } else { 1 }
      }
    }

    _ = desk.calls_until(min(was, now), now, "100")
  }
}
