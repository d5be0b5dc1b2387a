// What staff do about their follow-ups, and the reminders that they get until then.
part of desk

// Applies a take or a close as of when it was sent. Returns false if there's no such follow-up.
pub fn Desk.take_action(edit self, action: Action, arrival: Arrival) -> Bool {
  // It changes no case and withdraws no page.
  claim identical(self, Desk { ..old self, follow_ups: @follow_ups })
  claim every number, was in old @follow_ups.all {
    @follow_ups.all.get(number) is some(follow_up)
      and if number == action.number {
        has_recorded(was, follow_up, action, arrival)
      } else {
        follow_up == was
      }
  }

  @follow_ups.record(action, arrival)
}

// Each request for help has a reminder of its own, and all other follow-ups share one.
pub type Reminder = help(number: Int) | shared

// Returns the reminders that are due. Unlike pages they aren't queued, so they can't pile up.
pub fn Desk.reminders(self) -> List<Reminder> {
  claim every number, follow_up in @follow_ups.all {
    if follow_up.is_overdue() {
      if follow_up.is_help {
        result.has(:help(number))
      } else {
        result.has(:shared) == (@follow_ups.last_shared is none)
      }
    }
  }

  claim every reminder in result {
    if reminder is :help(number) {
      @follow_ups.all.get(number) is some(follow_up) and follow_up.is_overdue()
    }
  }

  var due = @follow_ups.overdue_help().map(number => Reminder.help(number))
  if @follow_ups.last_shared is none and not @follow_ups.overdue_others().is_empty() {
    due.push(:shared)
  }

  due
}

// The follow-ups that are in a reminder, and those of them that it says were found well.
pub data Listing { numbers: List<Int> = [], found_well: List<Int> = [] }

pub fn Desk.listing(self, reminder: Reminder) -> Listing {
  if reminder is :help(number) { return Listing { numbers: [number] } }
  numbers = @follow_ups.overdue_others()
  found_well = numbers.filter(number => @follow_ups.has_good_news(number))
  Listing { numbers, found_well }
}

// True if it has good news that a request for help has since overtaken.
pub fn Desk.has_overtaken(self, listing: Listing) -> Bool {
  not listing.found_well.all(number => @follow_ups.has_good_news(number))
}

// `listing` is what it had when it was started.
pub fn Desk.mark_reminded(edit self, reminder: Reminder, listing: Listing, now: Moment) {
  // It goes in no history, and holds back no good news.
  claim identical(self, Desk { ..old self, follow_ups: @follow_ups })

  @follow_ups.mark_reminded(listing.numbers, reminder is :help(_), now)
}
