// All that the worker knows, and every decision that it makes. It uses no ports: the worker tells
// it what has happened, and asks it what to do next.
import time { Date }
import zone { Zone }
import ./cases { Case }
import ./requests { Enrollment, Request }
import ./roster { Member, date_at, is_away }
import ./schedule { Policy, add_days }

pub data Agency { local: Zone, policy: Policy = Policy {} }

pub type Desk {
  members: Map<Text, Member> = Map(),
  pub readonly cases: List<Case> = [],  // oldest first
  last_number: Int = 0,
}

pub fn Desk.new() -> Desk { Desk {} }

// ## The passing of time

// Opens the cases that have come due, and hands to staff those that can't go on.
pub fn Desk.review(edit self, now: Moment, agency: Agency) {
  claim every case in @cases {
    if case.is_open() { now < case.schedule.deadline }
  }

  today = date_at(now, agency.local)
  for _, edit member in @members { member.recover_from_wrong_clock(now, today) }
  @open_due_cases(now, agency)
  for edit case in @cases {
    if case.schedule.day > today { case.hand_to_staff(:clock_went_back, now) }
    case.review(now, agency.policy)
  }

  @forget_old_cases(today)
}

fn Desk.open_due_cases(edit self, now: Moment, agency: Agency) {
  for _, edit member in @members {
    for due in member.take_due(now, agency.local) {
      @last_number += 1
      @cases.push(open_case(@last_number, member, due, now, agency))
    }
  }
}

fn open_case(number: Int, member: Member, due: roster.Due, now: Moment, agency: Agency) -> Case {
  day = match due {
    :on(first) | :missed(first, _) => Date.from_day_number(first)
  }

  times = schedule.for_day(member.person, day, member.known_since, agency.local, agency.policy)
  var case = Case.new(number, member.person, times)
  match due {
    :on(only) => if is_away(member.person, only) { case.excuse(:away, now) }
    :missed(_, last) => case.hand_to_staff(:missed(through: Date.from_day_number(last)), now)
  }

  case
}

// Yesterday's cases are kept, since news of them may still come.
fn Desk.forget_old_cases(edit self, today: Date) {
  claim every case in old @cases {
    if case.is_open() or case.call is not none or not case.unsent.is_empty() { @cases.has(case) }
  }

  yesterday = add_days(today, -1)
  @cases.retain(case => not case.is_finished() or yesterday <= case.schedule.day <= today)
}

// ## The office's requests

// Applies requests as of `at`, when they were sent, and returns the ids in them that aren't
// enrolled. That may have been while no worker was running, so the cases that were due by then come
// first.
pub fn Desk.take_requests(edit self, batch: [Request], at: Moment, agency: Agency) -> List<Text> {
  @open_due_cases(at, agency)
  var unknown = List<Text>()
  for request in batch {
    @apply(request, at, agency) catch NotEnrolled { id } { unknown.push(id) }
  }

  unknown
}

data NotEnrolled { id: Text }

fn Desk.apply(edit self, request: Request, at: Moment, agency: Agency) {
  match request {
    :enroll(person) => {
      edit member = @members.get_or_insert_by(person.id, () => Member.new(person, at, agency.local))
      member.person = person
      member.known_since = at
      @update_cases(person, at)
    }
    :away(away) => {
      edit member = @members.get(away.id) else fail NotEnrolled { id: away.id }
      member.person.absences.push_unique(away.dates)
      @update_cases(member.person, at)
    }
    :withdraw(withdrawal) => {
      _ = @members.swap_remove(withdrawal.id) else fail NotEnrolled { id: withdrawal.id }
      for edit case in @cases {
        if case.person.id == withdrawal.id { case.excuse(:withdrawn, at) }
      }
    }
  }
}

fn Desk.update_cases(edit self, person: Enrollment, at: Moment) {
  for edit case in @cases {
    if case.person.id != person.id { continue }
    case.update_person(person)
    if is_away(person, case.schedule.day.day_number()) { case.excuse(:away, at) }
  }
}
