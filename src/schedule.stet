// Turns someone's hours and routines, which are on the agency's clock, into moments on one day.
import time { Date, TimeOfDay }
import zone { LocalTime, Zone }
import ./phones { CountryCode }
import ./requests { Enrollment, Routine, weekday_of }

pub type Tries = Int where it >= 1

// A day's schedule only has the routines of that day and the next, so a search can't outlast those.
pub type SearchTime = Duration where 1s <= it <= 12h

// How the agency searches for someone who doesn't answer.
pub data Policy {
  tries: Tries = 3,
  retry_after: Duration = 10m,
  search_time: SearchTime = 1h,
  country_code: CountryCode? = none,
}

// It includes `from` and not `to`.
pub data Span { from: Moment, to: Moment }

pub data Schedule {
  day: Date,
  hours: Span,
  routines: List<Span>,
  deadline: Moment,  // when the case goes to staff, if it's still open
}

pub fn add_days(day: Date, count: Int) -> Date {
  day.plus_days(count) else panic("the clock is within the years 0 to 9999")
}

// A time that the clocks show twice is taken the first time. One that they skip moves on with them.
pub fn moment_on(local: Zone, day: Date, clock_time: TimeOfDay) -> Moment {
  spec wall = LocalTime { date: day, time: clock_time }
  claim every moment: Moment {
    if 0 < day.year < 9999 and local.shows(moment, wall) {
      local.shows(result, wall) and result <= moment
    }
  }

  match local.to_moment(LocalTime { date: day, time: clock_time }) {
    :unique(moment) | :ambiguous(moment, _) | :skipped(_, moment) => moment
  }
}

// `known_since` is when the agency got these hours. If they were over by then, the search still
// gets its full time.
pub fn for_day(
  person: Enrollment,
  day: Date,
  known_since: Moment,
  local: Zone,
  policy: Policy,
) -> Schedule {
  claim result.day == day
    and result.hours.from == moment_on(local, day, person.hours.from)
    and result.hours.to == moment_on(local, day, person.hours.to)

  // The search gets its full time, after the hours and after they were known, and no more.
  claim result.deadline
    == max(max(result.hours.from, result.hours.to), known_since) + policy.search_time

  // No routine of that day or the next is left out, and none is added.
  spec dates = [day, add_days(day, 1)]
  claim every date in dates {
    every routine in person.routines {
      if routine.days.has(weekday_of(date)) {
        any span in result.routines { is_span_of(span, routine, date, local) }
      }
    }
  }

  claim every span in result.routines {
    any date in dates {
      any routine in person.routines {
        routine.days.has(weekday_of(date)) and is_span_of(span, routine, date, local)
      }
    }
  }

  var routines = List<Span>()
  for date in [day, add_days(day, 1)] {
    for routine in person.routines {
      if routine.days.has(weekday_of(date)) { routines.push(routine_on(local, date, routine)) }
    }
  }

  hours = span_on(local, day, person.hours.from, person.hours.to)
  deadline = max(hours.from, max(hours.to, known_since)) + policy.search_time
  Schedule { day, hours, routines, deadline }
}

spec fn is_span_of(span: Span, routine: Routine, date: Date, local: Zone) -> Bool {
  from = moment_on(local, date, routine.from)
  is_skipped = local.to_moment(LocalTime { date, time: routine.from }) is :skipped(_, _)
  (span.from == from or (is_skipped and span.from < from))
    and span.to == moment_on(local, date, routine.to)
}

fn span_on(local: Zone, day: Date, from: TimeOfDay, to: TimeOfDay) -> Span {
  Span { from: moment_on(local, day, from), to: moment_on(local, day, to) }
}

// A routine whose start is skipped begins when the clocks jump, since they then show a time in it.
fn routine_on(local: Zone, day: Date, routine: Routine) -> Span {
  span = span_on(local, day, routine.from, routine.to)
  :skipped(earlier, _) =
    local.to_moment(LocalTime { date: day, time: routine.from }) else return span
  jump = local.next_change(earlier) else panic("the clocks skip a time by changing")
  Span { ..span, from: min(jump, span.from) }
}

pub spec fn is_during(moment: Moment, spans: [Span]) -> Bool {
  any span in spans { span.from <= moment < span.to }
}

// Returns the first moment, from `earliest` on, that's in no routine.
pub fn first_free(earliest: Moment, routines: [Span]) -> Moment {
  claim result >= earliest and not is_during(result, routines)
  claim every skipped: Moment {
    if earliest <= skipped < result { is_during(skipped, routines) }
  }

  var free = earliest
  while routines.first_where(routine => routine.from <= free < routine.to) is some(routine) {
    free = routine.to
  }

  free
}

// Returns when a routine next begins or the hours end, or else the deadline. A retry that's still
// waiting by then may no longer fit, and give way to a contact.
pub fn Schedule.next_cutoff(self, now: Moment) -> Moment {
  claim result > now or result == @deadline
  claim if now < @hours.to { result <= @hours.to }
  claim every routine in @routines {
    if now < routine.from { result <= routine.from }
  }

  var soonest = if now < @hours.to { @hours.to } else { @deadline }
  for routine in @routines {
    if now < routine.from { soonest = min(soonest, routine.from) }
  }

  soonest
}
