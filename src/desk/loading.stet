// What's done to a desk that has just been read from the disk. None of it is a daily rule.
part of desk

// False if a saved state has been damaged, so that a follow-up has lost what it's about.
pub fn Desk.has_intact_follow_ups(self) -> Bool {
  all = @follow_ups.all
  have_subjects = all.all((number, follow_up) => match follow_up.subject {
    :case(_) => @case_numbered(number) is some(case) and case.is_with_staff()
    :old_case(case) => case.is_with_staff()
    :unmatched(_) => follow_up.is_help
  })

  have_calls = all.is_empty() or @alerts.all(alert => {
    alert.subject is not :help(_, _)
      or all.get(alert.number)?.subject
        is some(:unmatched(follow_ups.UnmatchedCall { paged: none, .. }))
  })

  have_subjects
    and have_calls
    and @cases.all(case => not case.is_with_staff() or not case.times_handed_over().is_empty())
}

// A state that was saved before there were follow-ups has none, though staff have its cases.
pub fn Desk.open_missing_follow_ups(edit self) {
  if not @follow_ups.all.is_empty() { return }
  @follow_ups.open_cases(@cases)
  for case in @cases {
    found = case.history.last_where(entry => entry.event is :paged(:found_well)) else continue
    is_overtaken = @help_asked.get(case.person.id) is some(asked) and asked >= found.at
    if not is_overtaken { @follow_ups.note_good_news(case.number) }
  }

  for alert in @alerts {
    if alert.subject is :help(call, people) {
      @follow_ups.open_unmatched(alert.number, call, alert.at, people, country_code: none)
    }
  }
}

// In a state from before `former` was kept, a recent case may still have their last details.
pub fn Desk.recall_former(edit self) {
  for case in @cases {
    if not @members.has(case.person.id) { @former[case.person.id] = case.person }
  }
}
