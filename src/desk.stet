// All that the worker knows, and every decision that it makes. It uses no ports: the worker tells
// it what has happened, and asks it what to do next.

part desk/callers
part desk/clock_back
part desk/details
part desk/draining
part desk/good_news
part desk/incoming
part desk/lines
part desk/loading
part desk/office
part desk/review

import bytes { Bytes }
import time { Date, DayNumber }
import zone { Zone }
import ./calls { Call, Callee, Ending, IncomingCall, Signal }
import ./cases {
  Case, Reason, Topic, is_persons_one, only_lost_news, passed_on_news, took_good_news,
}
import ./follow_ups { Action, FollowUps, Timing, has_recorded, stay_open }
import ./order { Order }
import ./phones { CountryCode, is_same_number, same_in_full }
import ./requests { Enrollment, Request }
import ./roster { Member, date_at, is_away }
import ./schedule { Policy, Span, add_days }

pub type Lines = Int where it >= 1

pub data Agency {
  local: Zone,
  lines: Lines,
  policy: Policy = Policy {},
  timing: Timing = Timing {},
}

pub type Desk {
  members: Map<Text, Member> = Map(),
  pub readonly cases: List<Case> = [],    // oldest first
  pub readonly alerts: List<Alert> = [],  // those that haven't been sent yet
  last_number: Int = 0,                   // Cases and alerts are numbered together.
  help_asked: Map<Text, Moment> = Map(),  // by id, the latest request whose page names them
  pub readonly follow_ups: FollowUps = FollowUps.new(),
  pub readonly last_date: Date? = none,  // the one that the clock was last seen to show

  // The last details of those who have withdrawn, for as long as staff may be shown their names.
  former: Map<Text, Enrollment> = Map(),
}
  // A line carries one call at a time, and no number is rung on two lines at once.
  // allow(slow-guard): The inner loop only runs for the few cases that are on a line.
  claim every place, case in @cases {
    if case.call is some(call) {
      every earlier in 0..place { not clashes(@cases[earlier], call) }
    }
  }

  claim every id, member in @members { member.person.id == id }

  // No two share a number, so one page can't be taken for another.
  claim every case in @cases { case.number <= @last_number }
  claim every alert in @alerts { alert.number <= @last_number }
  claim every place in 1..@cases.size { @cases[place - 1].number < @cases[place].number }
  claim every place in 1..@alerts.size { @alerts[place - 1].number < @alerts[place].number }

  // allow(slow-guard): There are few alerts, since each is dropped once it's sent.
  claim every alert in @alerts {
    every case in @cases { alert.number != case.number }
  }

  // Only the office's requests take someone off the list, or change their details.
  claim every method except [take_requests, apply] {
    every id, was in old @members { @members.get(id)?.person == was.person }
  }
  claim every method except [take_requests, apply] {
    before Case.excuse(_, excuse, _) { excuse is :away }
  }

  // No day is counted off without a case, unless the person was away.
  claim every method except [take_requests] {
    every id, was in old @members {
      if @members.get(id) is some(member) {
        every day in was.next_day..member.next_day { is_accounted_for(was.person, day, @cases) }
      }
    }
  }

  // An alert stays owed until it's marked as sent.
  claim every method except [mark_paged] { (old @alerts).is_prefix_of(@alerts) }

  // Only the clearing out of old requests for help forgets one.
  claim every method except [review, forget_old_help] {
    every id, was in old @help_asked { @help_asked.get(id) is some(asked) and asked >= was }
  }

  // A follow-up stays on the list, and open, until staff close it.
  claim every method except [take_action] { stay_open(old @follow_ups.all, @follow_ups.all) }

  // No number is given out again.
  claim every method { @last_number >= old @last_number }

  // Only the clearing out of old cases drops one.
  claim every method except [review, forget_old_cases] {
    (old @cases).size <= @cases.size
      and every place, was in old @cases { continues(@cases[place], was) }
  }

spec fn is_accounted_for(person: Enrollment, day: Int, all: [Case]) -> Bool {
  is_away(person, day) or any case in all { case.person.id == person.id and stands_for(case, day) }
}

spec fn stands_for(case: Case, day: Int) -> Bool {
  first = case.schedule.day.day_number()
  first == day
    or (case.history.first()?.event is some(:closed(:with_staff(:missed(through))))
      and first <= day <= through.day_number())
}

spec fn continues(case: Case, was: Case) -> Bool {
  case.number == was.number
    and case.person.id == was.person.id
    and case.schedule == was.schedule
    and was.history.is_prefix_of(case.history)
}

spec fn clashes(case: Case, call: Call) -> Bool {
  case.call is some(own) and (own.line == call.line or own.callee.phone == call.callee.phone)
}

// A page that isn't about a case.
pub data Alert { number: Int, at: Moment, subject: AlertSubject }

pub type AlertSubject =
  | help(IncomingCall, may_concern: List<Enrollment>)
  | stopping(still_due: List<Enrollment>)
  | trouble(Text)

pub table topic_of(subject: AlertSubject) -> Topic {
  :help(_, _)                 => :help
  :stopping(_) or :trouble(_) => :worker
}

pub Desk is Bytes

pub fn Desk.new() -> Desk { Desk {} }

// ## Paging staff

pub fn Desk.add_alert(edit self, take subject: AlertSubject, at: Moment) {
  @last_number += 1
  @alerts.push(Alert { number: @last_number, at, subject })
}

// A message that staff are owed. `number` is its case's or its alert's.
pub data Page { number: Int, topic: Topic }

pub fn Desk.pages(self) -> List<Page> {
  claim every case in @cases {
    every topic in case.unsent { result.has(Page { number: case.number, topic }) }
  }

  claim every alert in @alerts {
    result.has(Page { number: alert.number, topic: topic_of(alert.subject) })
  }

  // Good news is only paged while its case owes it.
  claim every page in result {
    if page.topic is :found_well {
      any case in @cases { case.number == page.number and case.unsent.has(:found_well) }
    }
  }

  @cases.flat_map(case => case.unsent.map(topic => Page { number: case.number, topic }))
    + @alerts.map(alert => Page { number: alert.number, topic: topic_of(alert.subject) })
}

// Returns the pages that may go now. Good news waits for its case's alarm.
pub fn Desk.pages_to_send(self) -> List<Page> {
  claim every page: Page {
    result.has(page) == (@pages().has(page) and not @is_ahead_of_alarm(page))
  }

  prove every later in 0..@cases.size {
    every place in 0..later { @cases[place].number < @cases[later].number }
  }

  @pages().filter(page => {
    page.topic is not :found_well
      or not (@case_numbered(page.number) is some(case) and case.owes_alarm())
  })
}

// It's good news of a case whose page for help, or as unresolved, hasn't got through.
pub spec fn Desk.is_ahead_of_alarm(self, page: Page) -> Bool {
  page.topic is :found_well and any case in @cases {
    case.number == page.number and (case.unsent.has(:help) or case.unsent.has(:unresolved))
  }
}

pub fn Desk.mark_paged(edit self, page: Page, now: Moment) {
  // It strikes off that page, once, and no other.
  claim every alert in old @alerts { @alerts.has(alert) == (alert.number != page.number) }
  claim every place, was in old @cases {
    every topic: Topic {
      is_sent = was.number == page.number and topic == page.topic and was.unsent.has(topic)
      @cases[place].unsent.count_of(topic)
        == was.unsent.count_of(topic) - if is_sent { 1 } else { 0 }
    }
  }

  // A page that asks staff to act starts the wait for a reminder.
  claim if page.topic is :help | :unresolved
      and @follow_ups.all.get(page.number) is some(follow_up) {
    follow_up.notice == :told(at: now)
  }

  prove every later in 0..@alerts.size {
    every place in 0..later { @alerts[place].number < @alerts[later].number }
  }

  prove every later in 0..@cases.size {
    every place in 0..later { @cases[place].number < @cases[later].number }
  }

  @alerts.retain(alert => alert.number != page.number)
  if edit @cases.first_where(case => case.number == page.number) is some(case) {
    if page.topic is :found_well and case.unsent.has(:found_well) {
      @follow_ups.note_good_news(page.number)
    }

    case.mark_paged(page.topic, now)
  }

  @follow_ups.mark_paged(page.number, page.topic, now)
}

// ## Following up

// Applies a take or a close as of when it was sent. Returns false if there's no such follow-up.
pub fn Desk.take_action(
  edit self,
  action: Action,
  sent: Moment,
  now: Moment,
  order: Order = :by_clock,
) -> Bool {
  // It changes no case and withdraws no page.
  claim identical(self, Desk { ..old self, follow_ups: @follow_ups })
  claim every number, was in old @follow_ups.all {
    @follow_ups.all.get(number) is some(follow_up)
      and if number == action.number {
        has_recorded(was, follow_up, action, sent, now, order)
      } else {
        follow_up == was
      }
  }

  @follow_ups.record(action, sent, now, order)
}

// The reminder of all that are overdue, apart from requests for help. No follow-up has its number.
pub const shared_reminder = Page { number: 0, topic: :unresolved }

// Returns the reminders that are due. Unlike pages they aren't queued, so they can't pile up.
pub fn Desk.reminders(self) -> List<Page> {
  claim every number, follow_up in @follow_ups.all {
    if follow_up.is_overdue() {
      if follow_up.is_help {
        result.has(Page { number, topic: :help })
      } else {
        result.has(shared_reminder) == (@follow_ups.last_shared is none)
      }
    }
  }

  claim every reminder in result {
    reminder == shared_reminder
      or (@follow_ups.all.get(reminder.number) is some(follow_up) and follow_up.is_overdue())
  }

  var due = @follow_ups.overdue_help().map(number => Page { number, topic: :help })
  if @follow_ups.last_shared is none and not @follow_ups.overdue_others().is_empty() {
    due.push(shared_reminder)
  }

  due
}

// `listed` has the follow-ups that were in it when it was started.
pub fn Desk.mark_reminded(edit self, reminder: Page, listed: [Int], now: Moment) {
  // It goes in no history, and holds back no good news.
  claim identical(self, Desk { ..old self, follow_ups: @follow_ups })

  @follow_ups.mark_reminded(listed, reminder.topic is :help, now)
}

pub fn Desk.case_numbered(self, number: Int) -> read Case? {
  claim match result {
    some(found) => found.number == number and @cases.has(found)
    none => every case in @cases { case.number != number }
  }

  prove every later in 0..@cases.size {
    every place in 0..later { @cases[place].number < @cases[later].number }
  }

  case = try @cases.get(@cases.partition_point(case => case.number < number))
  if case.number == number { case } else { none }
}
