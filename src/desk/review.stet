// The passing of time: opening the cases that come due, and handing over those that run out.
part of desk

// Opens the cases that have come due, and hands to staff those that can't go on.
pub fn Desk.review(edit self, now: Moment, agency: Agency) {
  claim every case in @cases {
    if case.is_open() { now < case.schedule.deadline }
  }

  // Each day whose hours have begun has its case, unless the person was away.
  claim has_due_cases(old @members, @cases, now, agency.local)

  // No case is dropped while there's anything left to do for it.
  claim every was in old @cases {
    if was.outcome is none or was.call is not none or not was.unsent.is_empty() {
      any case in @cases { continues(case, was) }
    }
  }

  // Whatever the clock said before, everyone's next case is today's or tomorrow's at the latest.
  claim every _, member in @members {
    member.next_day <= agency.local.to_local(now).date.day_number() + 1
  }

  // A clock that has gone back to an earlier day is noticed before that day's cases are opened.
  claim before Desk.open_due_cases(_, _, _) { Desk.note_date(now: now) called }

  // A case only goes to staff for a reason that's true.
  claim before Case.hand_to_staff(case, reason, _) { is_true_of(case, reason, now, agency) }

  // Each case that staff have has a follow-up, and each wait for a reminder that's over is seen to
  // be.
  claim @has_follow_ups()
  claim FollowUps.review(now: now, timing: agency.timing) called

  today = date_at(now, agency.local)
  @forget_old_cases(today)
  @follow_clock(now, agency.local)
  @open_due_cases(now, agency)
  @forget_old_help(today, agency.local)

  // Following the clock only moves a member who had no day due.
  prove has_due_cases(old @members, @cases, now, agency.local)
  @review_cases(now, agency.policy)
  @follow_ups.review(now, agency.timing)
  @follow_ups.forget_closed(today, agency.local)
  @follow_ups.open_cases(@cases)
  @forget_former()
}

spec fn Desk.has_follow_ups(self) -> Bool {
  every case in @cases {
    if case.outcome is some(:with_staff(_)) { @follow_ups.all.has(case.number) }
  }
}

spec fn has_due_cases(members: Map<Text, Member>, all: [Case], now: Moment, local: Zone) -> Bool {
  every _, member in members {
    every day: DayNumber {
      if member.has_come_due(day, now, local) { is_accounted_for(member.person, day, all) }
    }
  }
}

spec fn is_true_of(case: Case, reason: Reason, now: Moment, agency: Agency) -> Bool {
  today = agency.local.to_local(now).date
  match reason {
    :nobody_confirmed => case.has_tried_everyone(now, agency.policy)
    :out_of_time => now >= case.schedule.deadline
    :missed(through) => case.history.is_empty() and through.day_number() < today.day_number()
    :clock_went_back => today < case.schedule.day
    :help | :drained => false  // The passing of time gives neither.
  }
}

fn Desk.review_cases(edit self, now: Moment, policy: Policy) {
  claim every case in @cases {
    if case.is_open() { now < case.schedule.deadline }
  }

  claim every person: Enrollment {
    every day: Int {
      if is_accounted_for(person, day, old @cases) { is_accounted_for(person, day, @cases) }
    }
  }

  for edit case in @cases { case.review(now, policy) }
}

fn Desk.open_due_cases(edit self, now: Moment, agency: Agency) {
  claim has_due_cases(old @members, @cases, now, agency.local)
  claim before Case.hand_to_staff(case, reason, _) { is_true_of(case, reason, now, agency) }

  claim every id, member in @members {
    (old @members).get(id) is some(was) and has_caught_up(member, was, @cases, now, agency.local)
  }

  for _, edit member in @members {
    invariant (old @cases).is_prefix_of(@cases)
    invariant every place in (old @cases).size..@cases.size { @cases[place].call is none }
    invariant every id: Text { @members.has(id) == (old @members).has(id) }
    invariant every id, other in @members {
      (old @members).get(id) is some(was)
        and if _rest.has(id) {
          other == was
        } else {
          has_caught_up(other, was, @cases, now, agency.local)
        }
    }

    spec earlier = @cases
    spec behind = member
    dues = member.take_due(now, agency.local)
    for count, due in dues {
      invariant earlier.is_prefix_of(@cases) and @cases.size == earlier.size + count
      invariant every place in earlier.size..@cases.size { @cases[place].call is none }
      invariant every done in dues[..count] {
        every day: Int {
          if roster.covers(done, day) { is_accounted_for(member.person, day, @cases) }
        }
      }

      @last_number += 1
      @cases.push(open_case(@last_number, member, due, now, agency))
    }

    prove has_caught_up(member, behind, @cases, now, agency.local)
  }
}

spec fn has_caught_up(member: Member, was: Member, all: [Case], now: Moment, local: Zone) -> Bool {
  member.person == was.person
    and member.next_day <= max(was.next_day, local.to_local(now).date.day_number() + 1)
    and (every day: DayNumber {
      if was.has_come_due(day, now, local) { day < member.next_day }
    })
    and every day in was.next_day..member.next_day { is_accounted_for(was.person, day, all) }
}

fn open_case(number: Int, member: Member, due: roster.Due, now: Moment, agency: Agency) -> Case {
  claim result.number == number and result.person == member.person and result.call is none
  claim result.schedule == schedule.for_day(
    member.person, result.schedule.day, member.known_since, agency.local, agency.policy,
  )
  claim every day: Int {
    if roster.covers(due, day) { stands_for(result, day) }
  }

  day = match due {
    :on(first) | :missed(first, _) => Date.from_day_number(first)
  }

  times = schedule.for_day(member.person, day, member.known_since, agency.local, agency.policy)
  var case = Case.new(number, member.person, times)
  match due {
    :on(only) => if is_away(member.person, only) { case.excuse(:away, now) }
    :missed(_, last) => case.hand_to_staff(:missed(through: Date.from_day_number(last)), now)
  }

  case
}

// Yesterday's cases are kept, since news of them may still come.
fn Desk.forget_old_cases(edit self, today: Date) {
  claim every case in old @cases {
    if case.is_open() or case.call is not none or not case.unsent.is_empty() { @cases.has(case) }
  }

  claim every case in old @cases {
    if case.outcome is some(:with_staff(_)) { @cases.has(case) or @follow_ups.all.has(case.number) }
  }

  yesterday = add_days(today, -1)
  for case in @cases {
    invariant stay_open(old @follow_ups.all, @follow_ups.all)

    if case.is_with_staff() and is_old(case, yesterday, today) { @follow_ups.keep(case) }
  }

  @cases.retain(case => not is_old(case, yesterday, today))
}

fn is_old(case: Case, yesterday: Date, today: Date) -> Bool {
  case.is_finished() and not (yesterday <= case.schedule.day <= today)
}
