// Keeps track of the days on which each person is due, so that none goes by without a case.
import time { Date, DayNumber }
import zone { Zone }
import ./requests { Enrollment }
import ./schedule { add_days, moment_on }

pub data Member {
  person: Enrollment,
  known_since: Moment,  // when this enrollment arrived
  next_day: DayNumber,  // the first day that hasn't had its case
}

pub fn date_at(now: Moment, local: Zone) -> Date { local.to_local(now).date }

pub fn is_away(person: Enrollment, day: Int) -> Bool {
  claim every date: Date {
    if date.day_number() == day { result == person.is_absent_on(date) }
  }

  person.absences.any(absence => absence.from.day_number() <= day <= absence.to.day_number())
}

// Someone who enrolls after their hours is first called the next day.
pub fn Member.new(take person: Enrollment, now: Moment, local: Zone) -> Member {
  spec date = local.to_local(now).date
  claim result.next_day
    == date.day_number() + if now < moment_on(local, date, result.person.hours.to) { 0 } else { 1 }

  today = date_at(now, local)
  first = if now < moment_on(local, today, person.hours.to) { today } else { add_days(today, 1) }
  Member { person, known_since: now, next_day: first.day_number() }
}

pub fn Member.next_due(self, local: Zone) -> Moment {
  moment_on(local, Date.from_day_number(@next_day), @person.hours.from)
}

// Whether `day` is still to have its case, and its hours have begun. So have those of the first
// such day, which only matters in a zone whose clocks go back past midnight.
pub spec fn Member.has_come_due(self, day: DayNumber, now: Moment, local: Zone) -> Bool {
  @next_day <= day <= local.to_local(now).date.day_number()
    and moment_on(local, Date.from_day_number(day), @person.hours.from) <= now
    and moment_on(local, Date.from_day_number(@next_day), @person.hours.from) <= now
}

// Days that passed while no worker ran share one case, or a long outage would bury the staff.
pub type Due = on(DayNumber) | missed(first: DayNumber, last: DayNumber)

// Returns the cases to open for the hours that have begun since the last call.
pub fn Member.take_due(edit self, now: Moment, local: Zone) -> List<Due> {
  claim @person == old @person
  claim every day in (old @next_day)..@next_day {
    is_away(@person, day) or any due in result { covers(due, day) }
  }

  // Each day that has come due is counted off, and none that's still to come.
  claim @next_day <= max(old @next_day, local.to_local(now).date.day_number() + 1)
  claim every day: DayNumber {
    if (old self).has_come_due(day, now, local) { day < @next_day }
  }

  // A day only counts as missed once it's over.
  claim every due in result {
    if due is :missed(_, last) { last < date_at(now, local).day_number() }
  }

  if now < @next_due(local) { return [] }
  today = date_at(now, local)
  has_begun = now >= moment_on(local, today, @person.hours.from)
  latest = if has_begun { today } else { add_days(today, -1) }
  @take_days_through(latest.day_number())
}

pub spec fn covers(due: Due, day: Int) -> Bool {
  match due {
    :on(only) => day == only
    :missed(first, last) => first <= day <= last
  }
}

fn Member.take_days_through(edit self, latest: DayNumber) -> List<Due> {
  // No day is passed over unless the person was away, and none is given out twice.
  claim every day in (old @next_day)..@next_day {
    is_away(@person, day) or any due in result { covers(due, day) }
  }

  claim every due in result {
    every day: Int {
      if covers(due, day) { old @next_day <= day < @next_day }
    }
  }

  claim @next_day > latest

  if latest < @next_day { return [] }
  var first = @next_day
  while first < latest and is_away(@person, first) { first += 1 }
  @next_day = latest + 1
  if first < latest { [:missed(first, latest - 1), :on(latest)] } else { [:on(latest)] }
}
