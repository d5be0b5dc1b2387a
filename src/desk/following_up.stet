// What staff do about their follow-ups, and the reminders that they get until then.
part of desk

// Applies a take or a close as of when it was sent. Returns false if there's no such follow-up.
pub fn Desk.take_action(edit self, action: Action, arrival: Arrival) -> Bool {
  // It changes no case and withdraws no page.
  claim identical(self, Desk { ..old self, follow_ups: @follow_ups })
  claim every number, was in old @follow_ups.all {
    @follow_ups.all.get(number) is some(follow_up)
      and if number == action.number {
        has_recorded(was, follow_up, action, arrival)
      } else {
        follow_up == was
      }
  }

  @follow_ups.record(action, arrival)
}

// The reminder of all that are overdue, apart from requests for help. No follow-up has its number.
pub const shared_reminder = Page { number: 0, topic: :unresolved }

// Returns the reminders that are due. Unlike pages they aren't queued, so they can't pile up.
pub fn Desk.reminders(self) -> List<Page> {
  claim every number, follow_up in @follow_ups.all {
    if follow_up.is_overdue() {
      if follow_up.is_help {
        result.has(Page { number, topic: :help })
      } else {
        result.has(shared_reminder) == (@follow_ups.last_shared is none)
      }
    }
  }

  claim every reminder in result {
    reminder == shared_reminder
      or (@follow_ups.all.get(reminder.number) is some(follow_up) and follow_up.is_overdue())
  }

  var due = @follow_ups.overdue_help().map(number => Page { number, topic: :help })
  if @follow_ups.last_shared is none and not @follow_ups.overdue_others().is_empty() {
    due.push(shared_reminder)
  }

  due
}

// `listed` has the follow-ups that were in it when it was started.
pub fn Desk.mark_reminded(edit self, reminder: Page, listed: [Int], now: Moment) {
  // It goes in no history, and holds back no good news.
  claim identical(self, Desk { ..old self, follow_ups: @follow_ups })

  @follow_ups.mark_reminded(listed, reminder.topic is :help, now)
}
