// What the desk does once the worker has been told to stop.
part of desk

// Tells staff that calls are stopping, and who was still to be called today.
pub fn Desk.announce_stop(edit self, now: Moment, local: Zone) {
  // They have no case yet, so this is all that staff hear of them.
  claim @alerts.last()?.subject is some(:stopping(listed)) and every _, member in @members {
    date = local.to_local(now).date
    member.next_day > date.day_number()
      or member.person.is_absent_on(date)
      or listed.has(member.person)
  }

  today = date_at(now, local).day_number()
  still_due = @members.values().filter(member => {
    member.next_day <= today and not is_away(member.person, today)
  })

  @add_alert(:stopping(still_due: still_due.map(member => member.person)), now)
}

// Hands every open case to staff, apart from those whose call may yet settle them.
pub fn Desk.drain(edit self, now: Moment) {
  claim @cases.size == (old @cases).size
  claim every case in @cases {
    if case.is_open() { case.call is not none }
  }

  claim @has_follow_ups()
  claim before Case.hand_to_staff(case, reason, _) { reason is :drained and case.call is none }

  for edit case in @cases {
    if case.call is none { case.hand_to_staff(:drained, now) }
  }

  @follow_ups.open_cases(@cases)
}
