import tzdata
import ./requests { Routine }
import ./samples { ada, at, hours, march, routine }

fn schedule_in(zone_name: Str, person: Enrollment, day: Int) -> Schedule {
  local = tzdata.load(zone_name) else panic("no such zone")
  for_day(person, march(day), Moment.epoch(), local, Policy {})
}

test "the hours are on the agency's clock, before and after it changes" {
  expect schedule_in("America/Chicago", ada(), 13).hours.from == at("15:00", 13)
  expect schedule_in("America/Chicago", ada(), 14).hours.from == at("14:00", 14)
  expect schedule_in("America/Chicago", ada(), 14).deadline == at("16:00", 14)
}

test "hours that begin at a time that the clocks skip still leave time to search" {
  early = schedule_in("America/Chicago", Enrollment { ..ada(), hours: hours("02:45", "03:00") }, 14)
  expect early.hours.from == at("08:45", 14) and early.deadline == at("09:45", 14)
}

test "no time is free while the clock shows a routine, on the night that it skips an hour" {
  local = tzdata.load("America/Chicago") else panic("no such zone")
  nap = routine(each("01:30", "02:00", "02:30"), each("02:45", "03:15", "08:00"))
  spans = schedule_in("America/Chicago", Enrollment { ..ada(), routines: [nap] }, 14).routines
  for minutes in 0..300 by 5 {
    free = first_free(at("06:00", 14) + 1m * minutes, spans)
    expect not (nap.from <= local.to_local(free).time < nap.to)
  }
}

test "hours that were over when they arrived still leave time to search" {
  expect for_day(ada(), march(1), at("12:00"), Zone.new_utc(), Policy {}).deadline == at("13:00")
}

test "a routine counts on its own days, and past midnight" {
  person = Enrollment { ..ada(), routines: [Routine { ..routine("00:10", "00:20"), days: [:tue] }] }
  tuesday = Span { from: at("00:10", 2), to: at("00:20", 2) }
  expect schedule_in("UTC", person, 1).routines == [tuesday]
  expect schedule_in("UTC", person, 2).routines == [tuesday]
  expect schedule_in("UTC", person, 3).routines.is_empty()
}

test "routines may overlap, touch and come in any order" {
  routines = [routine("09:30", "09:40"), routine("09:15", "09:30"), routine("09:10", "09:20")]
  spans = schedule_in("UTC", Enrollment { ..ada(), routines }, 1).routines
  expect first_free(at("09:09"), spans) == at("09:09")
  expect first_free(at("09:10"), spans) == at("09:40")
}
