// Who is due, and which cases end, when the clock goes back. There are two signs that it has, and
// each catches what the other can't:
// - The date is earlier than the last that was seen. That makes everyone due whose hours haven't
//   ended. It's the only sign if a clock that was a day fast is put right before their hours.
// - Someone's next case is after tomorrow, so a later day's hours had begun. That makes them due
//   even if their hours have ended, and it still shows if the later date was never saved.
// A waiting message only gives the first sign, and the next review looks for both. Waits for
// reminders are shortened by `FollowUp.review`, and the order of messages is in order.stet.
part of desk

// ## What the worker calls

pub fn Desk.has_date_gone_back(self, now: Moment, local: Zone) -> Bool {
  @last_date is some(last) and date_at(now, local) < last
}

// A message shows the date on which it was sent, even if no worker ran then. One that's read late
// shows nothing, since an earlier date is to be expected of it.
pub fn Desk.note_message_date(edit self, arrival: Arrival, local: Zone) {
  if arrival.order is :in_turn { @note_date(arrival.sent_at, local) }
}

// It comes before each review. A message that was on its way at midnight is then read late, or it
// would seem to turn the date back.
pub fn Desk.stamp_new_date(self, edit stamps: Stamps, now: Moment, local: Zone) {
  if @last_date != date_at(now, local) { stamps.mark(now) }
}

// ## What a review does

fn Desk.follow_clock(edit self, now: Moment, local: Zone) {
  spec date = local.to_local(now).date
  claim every _, member in @members { member.next_day <= date.day_number() + 1 }

  // No day that had come due is lost.
  claim every id, was in old @members {
    @members.get(id) is some(member) and every day: DayNumber {
      if was.has_come_due(day, now, local) { member.has_come_due(day, now, local) }
    }
  }

  @note_date(now, local)
  today = date_at(now, local)
  @bring_back_far_days(now, today)
  for edit case in @cases {
    if case.schedule.day > today { case.hand_to_staff(:clock_went_back, now) }
  }
}

// This is the first sign.
fn Desk.note_date(edit self, now: Moment, local: Zone) {
  spec date = local.to_local(now).date
  claim @last_date == date
  claim every id, was in old @members {
    has_gone_back = old @last_date is some(last) and date < last
    @members.get(id) is some(member)
      and if has_gone_back and not has_untried_case(id, old @cases, date, now) {
        is_due_again(member, was, now, date, local)
      } else {
        member == was
      }
  }

  today = date_at(now, local)
  if @has_date_gone_back(now, local) {
    // A message from the later day may have just opened the case that they're due.
    have_case = with_untried_case(@cases, today, now)
    for id, edit member in @members {
      invariant every other, was in old @members {
        is_done = not _rest.has(other) and not have_case.has(other)
        @members.get(other) is some(found)
          and if is_done { is_due_again(found, was, now, today, local) } else { found == was }
      }

      if have_case.has(id) { continue }
      has_hours_left = now < schedule.moment_on(local, today, member.person.hours.to)
      go_back(edit member, now, today, is_due: has_hours_left)
    }
  }

  @last_date = today
}

// This is the second sign. Without it, they wouldn't be due until the clock caught up.
fn Desk.bring_back_far_days(edit self, now: Moment, today: Date) {
  // Nobody is left waiting beyond tomorrow, and no day is skipped.
  claim every _, member in @members { member.next_day <= today.day_number() + 1 }
  claim every id, was in old @members {
    @members.get(id) is some(member)
      and member.next_day <= was.next_day
      and (member.next_day == was.next_day or was.next_day > today.day_number() + 1)
  }

  for _, edit member in @members {
    is_far = member.next_day > today.day_number() + 1
    go_back(edit member, now, today, is_due: is_far)
  }
}

// Whether or not they're due, a deadline mustn't run from an enrollment that now seems yet to come.
fn go_back(edit member: Member, now: Moment, today: Date, is_due: Bool) {
  claim member.person == old member.person

  if is_due { member.next_day = min(member.next_day, today.day_number()) }
  member.known_since = min(member.known_since, now)
}

fn with_untried_case(all: [Case], today: Date, now: Moment) -> Set<Text> {
  claim every id: Text { result.has(id) == has_untried_case(id, all, today, now) }

  Set.of(all.filter(case => is_untried(case, today, now)).map(case => case.person.id))
}

fn is_untried(case: Case, today: Date, now: Moment) -> Bool {
  case.schedule.day == today
    and now < case.schedule.deadline
    and case.is_open()
    and case.call is none
    and case.history.is_empty()
}

spec fn has_untried_case(id: Text, all: [Case], today: Date, now: Moment) -> Bool {
  any case in all { case.person.id == id and is_untried(case, today, now) }
}

// Today is to have a case if the hours haven't ended, and no other day is added or skipped.
spec fn is_due_again(member: Member, was: Member, now: Moment, today: Date, local: Zone) -> Bool {
  has_hours_left = now < schedule.moment_on(local, today, was.person.hours.to)
  if has_hours_left and was.next_day > today.day_number() {
    member.next_day == today.day_number()
  } else {
    member.next_day == was.next_day
  }
}
