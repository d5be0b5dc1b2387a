// A clock that goes back.
part of desk

// If the clock has gone back to an earlier day, those whose hours haven't ended are due once more.
pub fn Desk.note_date(edit self, now: Moment, local: Zone) {
  spec date = local.to_local(now).date
  claim @last_date == date
  claim every id, was in old @members {
    has_gone_back = old @last_date is some(last) and date < last
    @members.get(id) is some(member)
      and if has_gone_back and not has_untried_case(id, old @cases, date, now) {
        member.is_due_again(was, now, date, local)
      } else {
        member == was
      }
  }

  today = date_at(now, local)
  if @last_date is some(last) and today < last {
    // A message from the later day may have just opened the case that they're due.
    have_case = with_untried_case(@cases, today, now)
    for id, edit member in @members {
      invariant every other, was in old @members {
        is_done = not _rest.has(other) and not have_case.has(other)
        @members.get(other) is some(found)
          and if is_done { found.is_due_again(was, now, today, local) } else { found == was }
      }

      if not have_case.has(id) { member.repeat_day(now, today, local) }
    }
  }

  @last_date = today
}

fn with_untried_case(all: [Case], today: Date, now: Moment) -> Set<Text> {
  claim every id: Text { result.has(id) == has_untried_case(id, all, today, now) }

  Set.of(all.filter(case => is_untried(case, today, now)).map(case => case.person.id))
}

spec fn has_untried_case(id: Text, all: [Case], today: Date, now: Moment) -> Bool {
  any case in all { case.person.id == id and is_untried(case, today, now) }
}

fn is_untried(case: Case, today: Date, now: Moment) -> Bool {
  case.schedule.day == today
    and now < case.schedule.deadline
    and case.is_open()
    and case.call is none
    and case.history.is_empty()
}

fn Desk.recover_from_wrong_clock(edit self, now: Moment, today: Date) {
  claim every _, member in @members { member.next_day <= today.day_number() + 1 }
  claim every id, was in old @members {
    @members.get(id) is some(member)
      and (member.next_day == was.next_day or was.next_day > today.day_number() + 1)
  }

  for _, edit member in @members { member.recover_from_wrong_clock(now, today) }
}
