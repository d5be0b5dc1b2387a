// The pages that staff are owed.
part of desk

// A message that staff are owed. `number` is its case's or its alert's.
pub data Page { number: Int, topic: Topic }

pub fn Desk.add_alert(edit self, take subject: AlertSubject, at: Moment) {
  @last_number += 1
  @alerts.push(Alert { number: @last_number, at, subject })
}

pub table topic_of(subject: AlertSubject) -> Topic {
  :help(_, _)                 => :help
  :stopping(_) or :trouble(_) => :worker
}

pub fn Desk.pages(self) -> List<Page> {
  claim every case in @cases {
    every topic in case.unsent { result.has(Page { number: case.number, topic }) }
  }

  claim every alert in @alerts {
    result.has(Page { number: alert.number, topic: topic_of(alert.subject) })
  }

  // Good news is only paged while its case owes it.
  claim every page in result {
    if page.topic is :found_well {
      any case in @cases { case.number == page.number and case.unsent.has(:found_well) }
    }
  }

  @cases.flat_map(case => case.unsent.map(topic => Page { number: case.number, topic }))
    + @alerts.map(alert => Page { number: alert.number, topic: topic_of(alert.subject) })
}

// Returns the pages that may go now. Good news waits for its case's alarm.
pub fn Desk.pages_to_send(self) -> List<Page> {
  claim every page: Page {
    result.has(page) == (@pages().has(page) and not @is_ahead_of_alarm(page))
  }

  prove every later in 0..@cases.size {
    every place in 0..later { @cases[place].number < @cases[later].number }
  }

  @pages().filter(page => {
    page.topic is not :found_well
      or not (@case_numbered(page.number) is some(case) and case.owes_alarm())
  })
}

// It's good news of a case whose page for help, or as unresolved, hasn't got through.
pub spec fn Desk.is_ahead_of_alarm(self, page: Page) -> Bool {
  page.topic is :found_well and any case in @cases {
    case.number == page.number and (case.unsent.has(:help) or case.unsent.has(:unresolved))
  }
}

pub fn Desk.mark_paged(edit self, page: Page, now: Moment) {
  // It strikes off that page, once, and no other.
  claim every alert in old @alerts { @alerts.has(alert) == (alert.number != page.number) }
  claim every place, was in old @cases {
    every topic: Topic {
      is_sent = was.number == page.number and topic == page.topic and was.unsent.has(topic)
      @cases[place].unsent.count_of(topic)
        == was.unsent.count_of(topic) - if is_sent { 1 } else { 0 }
    }
  }

  // A page that asks staff to act starts the wait for a reminder.
  claim if page.topic is :help | :unresolved
      and @follow_ups.all.get(page.number) is some(follow_up) {
    follow_up.notice == :told(at: now)
  }

  prove every later in 0..@alerts.size {
    every place in 0..later { @alerts[place].number < @alerts[later].number }
  }

  prove every later in 0..@cases.size {
    every place in 0..later { @cases[place].number < @cases[later].number }
  }

  @alerts.retain(alert => alert.number != page.number)
  if edit @cases.first_where(case => case.number == page.number) is some(case) {
    if page.topic is :found_well and case.unsent.has(:found_well) {
      @follow_ups.note_good_news(page.number)
    }

    case.mark_paged(page.topic, now)
  }

  @follow_ups.mark_paged(page.number, page.topic, now)
}
