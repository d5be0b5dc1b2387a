// The office's requests, which enroll people, excuse them and withdraw them.
part of desk

// Applies requests as of `at`, when they were sent, and returns the ids in them that aren't
// enrolled. That may have been while no worker was running, so the cases that were due by then come
// first.
pub fn Desk.take_requests(edit self, batch: [Request], at: Moment, agency: Agency) -> List<Text> {
  // No request wipes out a day that had come due, and only a withdrawal skips a later one.
  claim has_due_cases(old @members, @cases, at, agency.local)
  claim every id, was in old @members {
    if @members.get(id) is some(member) and not withdraws(batch, id) {
      every day in was.next_day..member.next_day { is_accounted_for(was.person, day, @cases) }
    }
  }

  // Nobody is taken off the list, or excused as withdrawn, without a withdrawal of their own.
  claim every id, _ in old @members { @members.has(id) or withdraws(batch, id) }
  claim before Case.excuse(case, excuse, _) { excuse is :away or withdraws(batch, case.person.id) }

  @open_due_cases(at, agency)
  var unknown = List<Text>()
  spec caught_up = self
  for request in batch {
    invariant every id, was in caught_up.members {
      withdraws(batch, id) or (@members.get(id) is some(member) and member.next_day <= was.next_day)
    }

    invariant caught_up.cases.size <= @cases.size
    invariant every place, was in caught_up.cases { continues(@cases[place], was) }

    @apply(request, at, agency) catch NotEnrolled { id } { unknown.push(id) }
  }

  unknown
}

spec fn withdraws(batch: [Request], id: Str) -> Bool {
  any request in batch { request is :withdraw(withdrawal) and withdrawal.id == id }
}

spec fn is_about(request: Request, id: Str) -> Bool {
  match request {
    :enroll(person) => person.id == id
    :away(away) => away.id == id
    :withdraw(withdrawal) => withdrawal.id == id
  }
}

data NotEnrolled { id: Text }

fn Desk.apply(edit self, request: Request, at: Moment, agency: Agency) {
  // A request leaves everyone else's details and cases alone.
  claim every id: Text {
    is_about(request, id) or @members.get(id) == (old @members).get(id)
  }

  claim @cases.size == (old @cases).size
  claim every place, was in old @cases {
    is_about(request, was.person.id) or identical(@cases[place], was)
  }

  // Someone's absences are just those that the office sent.
  claim match request {
    :enroll(person) => succeeds and @members.get(person.id)?.person == person
    :away(away) => if (old @members).get(away.id) is some(was) {
      @members.get(away.id) is some(member) and every absence: requests.Absence {
        member.person.absences.has(absence)
          == (absence == away.dates or was.person.absences.has(absence))
      }
    }
    :withdraw(withdrawal) => not @members.has(withdrawal.id)
  }

  // No case keeps a number or a contact that has been replaced.
  claim if request is :enroll(person) {
    every case in @cases { case.person.id != person.id or case.person == person }
  }

  // Someone new is due today, unless their hours are over.
  claim if request is :enroll(person) and not (old @members).has(person.id) {
    @members.get(person.id)?.next_day == Member.new(person, at, agency.local).next_day
  }

  // Someone who's home after all is due today again. Nobody else's next day moves.
  claim if request is :enroll(person) and (old @members).get(person.id) is some(was) {
    is_due_again = comes_home_in_time(was, person, old @cases, at, agency.local)
    @members.get(person.id) is some(member)
      and member.next_day == was.next_day - if is_due_again { 1 } else { 0 }
  }

  // No request has someone sought twice in a day, unless an absence excused their latest case.
  claim every id, was in old @members {
    if @members.get(id) is some(member) and member.next_day != was.next_day {
      today = agency.local.to_local(at).date
      member.next_day == today.day_number()
        and member.next_day < was.next_day
        and (old @cases).last_where(case => case.person.id == id and case.schedule.day == today)
          is some(latest)
        and latest.outcome is some(:excused(:away))
    }
  }

  match request {
    :enroll(person) => {
      edit member = @members.get_or_insert_by(person.id, () => Member.new(person, at, agency.local))
      if is_home_after_all(member, person, @cases, at, agency.local) { member.next_day -= 1 }
      member.person = person
      member.known_since = at
      _ = @former.swap_remove(person.id)
      @update_cases(person, at)
    }
    :away(away) => {
      edit member = @members.get(away.id) else fail NotEnrolled { id: away.id }
      member.person.absences.push_unique(away.dates)
      @update_cases(member.person, at)
    }
    :withdraw(withdrawal) => {
      member = @members.swap_remove(withdrawal.id) else fail NotEnrolled { id: withdrawal.id }
      @former[withdrawal.id] = member.person
      for edit case in @cases {
        // A case that had run out by then is for staff, though no worker has handed it over yet.
        if case.person.id == withdrawal.id and at < case.schedule.deadline {
          case.excuse(:withdrawn, at)
        }
      }
    }
  }
}

// Today is the last day that had a case, and its latest was excused by an absence, which `person`
// takes back before their hours end.
spec fn comes_home_in_time(
  was: Member,
  person: Enrollment,
  all: [Case],
  at: Moment,
  local: Zone,
) -> Bool {
  today = local.to_local(at).date
  latest = all.last_where(case => case.person.id == person.id and case.schedule.day == today)
    else return false

  was.next_day == today.day_number() + 1
    and latest.outcome is some(:excused(:away))
    and was.person.is_absent_on(today)
    and not person.is_absent_on(today)
    and at < schedule.moment_on(local, today, person.hours.to)
}

fn is_home_after_all(
  was: Member,
  person: Enrollment,
  all: [Case],
  at: Moment,
  local: Zone,
) -> Bool {
  claim result == comes_home_in_time(was, person, all, at, local)

  today = date_at(at, local)
  day = today.day_number()
  was.next_day == day + 1  // A request that's read late doesn't bring back an earlier day.
    and is_away(was.person, day)
    and not is_away(person, day)
    and at < schedule.moment_on(local, today, person.hours.to)
    and all.last_where(case => case.person.id == person.id and case.schedule.day == today)
      is some(latest)
    and latest.outcome is some(:excused(:away))
}

fn Desk.update_cases(edit self, person: Enrollment, at: Moment) {
  proved require @members.get(person.id)?.person == person

  // The person's cases get the new details, and none stays open on a day that they're away.
  claim every case in @cases {
    if case.person.id == person.id {
      case.person == person and not (case.is_open() and person.is_absent_on(case.schedule.day))
    }
  }

  for edit case in @cases {
    if case.person.id != person.id { continue }
    case.update_person(person)
    if is_away(person, case.schedule.day.day_number()) { case.excuse(:away, at) }
  }
}
