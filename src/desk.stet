// All that the worker knows, and every decision that it makes. It uses no ports: the worker tells
// it what has happened, and asks it what to do next.

part desk/clock_back
part desk/details
part desk/draining
part desk/lines
part desk/loading
part desk/office
part desk/review

import bytes { Bytes }
import time { Date, DayNumber }
import zone { Zone }
import ./calls { Call, Callee, Ending, IncomingCall, Signal }
import ./cases {
  Case, Reason, Topic, is_persons_one, only_lost_news, passed_on_news, took_good_news,
}
import ./follow_ups { Action, FollowUps, Timing, has_recorded, stay_open }
import ./order { Order }
import ./phones { CountryCode, is_same_number, same_in_full }
import ./requests { Enrollment, Request }
import ./roster { Member, date_at, is_away }
import ./schedule { Policy, Span, add_days }

pub type Lines = Int where it >= 1

pub data Agency {
  local: Zone,
  lines: Lines,
  policy: Policy = Policy {},
  timing: Timing = Timing {},
}

pub type Desk {
  members: Map<Text, Member> = Map(),
  pub readonly cases: List<Case> = [],    // oldest first
  pub readonly alerts: List<Alert> = [],  // those that haven't been sent yet
  last_number: Int = 0,                   // Cases and alerts are numbered together.
  help_asked: Map<Text, Moment> = Map(),  // by id, the latest request whose page names them
  pub readonly follow_ups: FollowUps = FollowUps.new(),
  pub readonly last_date: Date? = none,  // the one that the clock was last seen to show

  // The last details of those who have withdrawn, for as long as staff may be shown their names.
  former: Map<Text, Enrollment> = Map(),
}
  // A line carries one call at a time, and no number is rung on two lines at once.
  // allow(slow-guard): The inner loop only runs for the few cases that are on a line.
  claim every place, case in @cases {
    if case.call is some(call) {
      every earlier in 0..place { not clashes(@cases[earlier], call) }
    }
  }

  claim every id, member in @members { member.person.id == id }

  // No two share a number, so one page can't be taken for another.
  claim every case in @cases { case.number <= @last_number }
  claim every alert in @alerts { alert.number <= @last_number }
  claim every place in 1..@cases.size { @cases[place - 1].number < @cases[place].number }
  claim every place in 1..@alerts.size { @alerts[place - 1].number < @alerts[place].number }

  // allow(slow-guard): There are few alerts, since each is dropped once it's sent.
  claim every alert in @alerts {
    every case in @cases { alert.number != case.number }
  }

  // Only the office's requests take someone off the list, or change their details.
  claim every method except [take_requests, apply] {
    every id, was in old @members { @members.get(id)?.person == was.person }
  }
  claim every method except [take_requests, apply] {
    before Case.excuse(_, excuse, _) { excuse is :away }
  }

  // No day is counted off without a case, unless the person was away.
  claim every method except [take_requests] {
    every id, was in old @members {
      if @members.get(id) is some(member) {
        every day in was.next_day..member.next_day { is_accounted_for(was.person, day, @cases) }
      }
    }
  }

  // An alert stays owed until it's marked as sent.
  claim every method except [mark_paged] { (old @alerts).is_prefix_of(@alerts) }

  // Only the clearing out of old requests for help forgets one.
  claim every method except [review, forget_old_help] {
    every id, was in old @help_asked { @help_asked.get(id) is some(asked) and asked >= was }
  }

  // A follow-up stays on the list, and open, until staff close it.
  claim every method except [take_action] { stay_open(old @follow_ups.all, @follow_ups.all) }

  // No number is given out again.
  claim every method { @last_number >= old @last_number }

  // Only the clearing out of old cases drops one.
  claim every method except [review, forget_old_cases] {
    (old @cases).size <= @cases.size
      and every place, was in old @cases { continues(@cases[place], was) }
  }

spec fn is_accounted_for(person: Enrollment, day: Int, all: [Case]) -> Bool {
  is_away(person, day) or any case in all { case.person.id == person.id and stands_for(case, day) }
}

spec fn stands_for(case: Case, day: Int) -> Bool {
  first = case.schedule.day.day_number()
  first == day
    or (case.history.first()?.event is some(:closed(:with_staff(:missed(through))))
      and first <= day <= through.day_number())
}

spec fn continues(case: Case, was: Case) -> Bool {
  case.number == was.number
    and case.person.id == was.person.id
    and case.schedule == was.schedule
    and was.history.is_prefix_of(case.history)
}

spec fn clashes(case: Case, call: Call) -> Bool {
  case.call is some(own) and (own.line == call.line or own.callee.phone == call.callee.phone)
}

// A page that isn't about a case.
pub data Alert { number: Int, at: Moment, subject: AlertSubject }

pub type AlertSubject =
  | help(IncomingCall, may_concern: List<Enrollment>)
  | stopping(still_due: List<Enrollment>)
  | trouble(Text)

pub table topic_of(subject: AlertSubject) -> Topic {
  :help(_, _)                 => :help
  :stopping(_) or :trouble(_) => :worker
}

pub Desk is Bytes

pub fn Desk.new() -> Desk { Desk {} }

// ## The passing of time

// A request is kept while good news from before it could still go on a case, unless a wrong clock
// has dated it after today.
fn Desk.forget_old_help(edit self, today: Date, local: Zone) {
  claim every id, asked in old @help_asked {
    @help_asked.get(id) == asked
      or today < local.to_local(asked).date
      or every case in @cases { asked <= case.schedule.hours.from }
  }

  @help_asked.retain((_, asked) => {
    day = date_at(asked, local)
    day == today or (day < today and @cases.any(case => case.schedule.hours.from < asked))
  })
}

// ## Incoming calls

// Applies a call as of `at`, when it came, which was `delay` ago. Returns false if it fits no case.
pub fn Desk.take_incoming(
  edit self,
  call: IncomingCall,
  at: Moment,
  agency: Agency,
  delay: Duration = 0s,
  order: Order = :by_clock,
) -> Bool {
  // Whoever asks for help, staff are owed a page that has this call in it.
  claim if call.key is :help {
    (any alert in @alerts {
      alert.at == at and alert.subject is :help(asked, _) and asked == call
    })
      or any case in @cases {
        case.unsent.has(:help) and case.history.has(cases.CaseEntry { at, event: :called_in(call) })
      }
  }

  claim if result {
    any case in @cases {
      case.history.has(cases.CaseEntry { at, event: :called_in(call) })
    }
  }

  claim Desk.apply_incoming(
    call: call,
    at: at,
    order: order,
    code: agency.policy.country_code,
  ) called and Desk.apply_incoming.calls.size == 1

  @open_due_cases(at, agency)
  @apply_incoming(call, at, at + delay, order, agency.local, agency.policy.country_code)
}

fn Desk.apply_incoming(
  edit self,
  call: IncomingCall,
  at: Moment,
  now: Moment,
  order: Order,
  local: Zone,
  code: CountryCode?,
) -> Bool {
  // Unless the clock can be believed, nothing that the desk has is taken to be later than the call.
  spec since = Span { from: at, to: if order is :by_clock { now } else { at } }

  // Good news counts for the case that's meant. Others only lose good news, and only to help.
  claim @cases.size == (old @cases).size
  claim every place, was in old @cases {
    if not (old self).is_meant(call, at, place, code) {
      is_left_alone(was, @cases[place], call)
    } else if call.key is :well {
      is_older = (old @help_asked).get(was.person.id) is some(asked)
        and (order is :unknown or (order is :by_clock and at < asked))
      took_good_news(was, @cases[place], is_older)
        and (is_older or passed_on_news(was, @cases[place], at, order))
    }
  }

  // Someone who calls from their own phone, and gives no id, never has anyone else marked well.
  claim every id, member in old @members {
    if call.person is none and call.is_from(member.person.phone, code) {
      every place, was in old @cases { was.person.id == id or @cases[place].outcome == was.outcome }
    }
  }

  // A request for help from someone's own phone never goes to staff without their name.
  claim every id, member in old @members {
    if call.key is :help and call.is_from(member.person.phone, code) {
      if (old self).case_for(call, at, local, code) is some(place) {
        is_named(id, @cases[place])
      } else {
        @alerts.last()?.subject is some(:help(_, listed)) and listed.has(member.person)
      }
    }
  }

  // A contact who gives no id may mean anyone that they were rung about, so it goes on nobody
  // else's case.
  claim if call.person is none
      and call.from is some(from)
      and every _, member in old @members { not same_in_full(from, member.person.phone, code) } {
    every id: Text {
      if (old @cases).last_where(case => case.person.id == id) is some(latest)
          and latest.has_called_contact(from, code) {
        every place, was in old @cases {
          was.person.id == id or is_left_alone(was, @cases[place], call)
        }
      }
    }
  }

  // A request for help that goes on a case is owed a page, which also names everyone else at the
  // caller's number.
  spec chosen = (old self).case_for(call, at, local, code)
  claim result == (chosen is not none)
  claim if call.key is :help and chosen is some(place) {
    case = @cases[place]
    case.unsent.has(:help)
      and case.history.has(cases.CaseEntry { at, event: :called_in(call) })
      and @has_phone_owners(case, call, code)
  }

  // Older good news is held back for everyone whom the page names, whether or not it has a case.
  claim if call.key is :help and chosen is some(place) {
    every id: Text {
      if is_named(id, @cases[place]) { @holds_back_news(id, since) }
    }
  }

  claim if call.key is :help and not result {
    @alerts.last()?.subject is some(:help(_, listed)) and every id: Text {
      if call.person == id or any person in listed { person.id == id } {
        @holds_back_news(id, since)
      }
    }
  }

  // Either way it has a follow-up. Only a take or a close that came after it can cover it.
  claim if call.key is :help {
    match chosen {
      some(place) => @follow_ups.waits_for_help(@cases[place].number, since)
      none => @alerts.last() is some(alert) and @follow_ups.all.has(alert.number)
    }
  }

  meant = @case_for(call, at, local, code)
  if meant is some(place) {
    is_overtaken =
      @help_asked.get(@cases[place].person.id) is some(asked) and order.may_precede(at, asked)
    @cases[place].take_incoming(call, at, order, is_overtaken, code)
  }

  if call.key is :help {
    named = @name_on_page(call, at, meant, code)
    unread = order.unread(at, now)
    @hold_back_news(named, unread)
    if meant is some(place) { @follow_ups.ask_for_help(@cases[place], unread) }
  }

  meant is not none
}

spec fn is_left_alone(was: Case, case: Case, call: IncomingCall) -> Bool {
  identical(case, was) or (call.key is :help and only_lost_news(was, case))
}

spec fn Desk.has_phone_owners(self, case: Case, call: IncomingCall, code: CountryCode?) -> Bool {
  given = call.person else return true
  every id, member in @members {
    if call.is_from(member.person.phone, code) and id != given {
      case.phone_owners.has(member.person)
    }
  }
}

// Puts the people that a request for help may concern on its page, and returns all the ids there.
// That's the page of the case at `meant`, or else a new alert.
fn Desk.name_on_page(
  edit self,
  call: IncomingCall,
  at: Moment,
  meant: Size?,
  code: CountryCode?,
) -> Set<Text> {
  claim if meant is some(place) { @has_phone_owners(@cases[place], call, code) }
  claim if meant is none {
    @alerts.last()?.subject is some(:help(_, listed)) and every _, member in @members {
      if call.is_from(member.person.phone, code) { listed.has(member.person) }
    }
  }

  people = @members.filter_map((_, member) => {
    if may_concern(call, member.person, code) { copy member.person } else { none }
  })

  if meant is some(place) {
    @cases[place].add_phone_owners(people.filter(person => call.may_be_mistyped_by(person, code)))
    return named_for_help(@cases[place])
  }

  var named = Set<Text>.of(people.map(person => person.id))
  if call.person is some(given) { named.add(given) }
  @add_alert(:help(call, may_concern: people), at)
  @follow_ups.open_unmatched(@last_number, call, at, people, code)
  named
}

spec fn is_named(id: Text, case: Case) -> Bool {
  case.person.id == id or any owner in case.phone_owners { owner.id == id }
}

fn named_for_help(case: Case) -> Set<Text> {
  claim every id: Text { result.has(id) == is_named(id, case) }

  var named = Set<Text>.of(case.phone_owners.map(owner => owner.id))
  named.add(case.person.id)
  named
}

fn Desk.hold_back_news(edit self, named: Set<Text>, unread: Span) {
  claim every id in named { @holds_back_news(id, unread) }
  claim every _, follow_up in @follow_ups.all {
    if follow_up.person_id() is some(id) and named.has(id) { not follow_up.has_good_news }
  }

  // Nobody else's good news is held back, and no outcome changes.
  claim every id: Text {
    named.has(id) or @help_asked.get(id) == (old @help_asked).get(id)
  }

  claim @cases.size == (old @cases).size
  claim every place, was in old @cases {
    only_lost_news(was, @cases[place])
      and (named.has(was.person.id) or identical(@cases[place], was))
  }

  for id in named {
    @help_asked[id] = max(unread.from, @help_asked.get(id) else unread.from)
  }

  for count, edit case in @cases {
    invariant every place, was in old @cases {
      if place < count and named.has(was.person.id) {
        only_lost_news(was, @cases[place]) and @cases[place].holds_back_news(unread)
      } else {
        identical(@cases[place], was)
      }
    }

    if named.has(case.person.id) { case.hold_back_news(unread) }
  }

  @follow_ups.hold_back_news(named)
}

// No good news of this person from before `unread` is owed, or can come from a call or the inbox.
spec fn Desk.holds_back_news(self, id: Text, unread: Span) -> Bool {
  @help_asked.get(id) is some(asked)
    and asked >= unread.from
    and every case in @cases { case.person.id != id or case.holds_back_news(unread) }
}

// A call is about the latest case of the one person that it may mean, if that search had begun.
// Good news also has to come from their own phone or a contact's.
spec fn Desk.is_meant(
  self,
  call: IncomingCall,
  at: Moment,
  place: Int,
  code: CountryCode?,
) -> Bool {
  is_latest(@cases, place)
    and @cases[place].schedule.hours.from <= at
    and (call.key is :help or @cases[place].person.trusts(call.from, code))
    and every id: Text { @may_mean(call, id, code) == (id == @cases[place].person.id) }
}

spec fn Desk.may_mean(self, call: IncomingCall, id: Text, code: CountryCode?) -> Bool {
  if call.person is some(given) { return id == given }
  from = call.from else return false
  if any _, member in @members { same_in_full(from, member.person.phone, code) } {
    return @members.get(id) is some(owner) and same_in_full(from, owner.person.phone, code)
  }

  is_sought_through(from, id, @cases, code)
}

spec fn is_sought_through(phone: Str, id: Text, all: [Case], code: CountryCode?) -> Bool {
  all.last_where(case => case.person.id == id) is some(latest)
    and latest.has_rung_contact(phone, code)
}

spec fn is_latest(all: [Case], place: Int) -> Bool {
  0 <= place < all.size
    and every later in place + 1..all.size { all[later].person.id != all[place].person.id }
}

// Returns the place of the case that a call is about, unless there's any doubt.
fn Desk.case_for(self, call: IncomingCall, at: Moment, local: Zone, code: CountryCode?) -> Size? {
  claim if result is some(place) { @is_meant(call, at, place, code) }
  claim every place in 0..@cases.size {
    if call.key is :well and @is_meant(call, at, place, code) { result == place }
  }

  ids = @people_meant(call, code)
  prove every place, case in @cases {
    if @is_meant(call, at, place, code) { ids.has(case.person.id) }
  }

  [id] = ids else return none
  place = try @cases.find_last_where(case => case.person.id == id)
  case = @cases[place]
  if at < case.schedule.hours.from { return none }
  if call.key is :well and not is_from_own_or_contact(call, case.person, code) { return none }

  // Good news may follow yesterday's case, but a new trouble is no part of it.
  if call.key is :help and not case.is_open() and case.schedule.day != date_at(at, local) {
    return none
  }

  place
}

// A contact's number stands for everyone whose search has rung it, even one that has ended well,
// since the contact may not know that.
fn Desk.people_meant(self, call: IncomingCall, code: CountryCode?) -> List<Text> {
  claim every id: Text { result.has(id) == @may_mean(call, id, code) }
  claim if result.size > 1 { result[0] != result[1] }

  if call.person is some(id) { return [id] }
  from = call.from else return []
  owners = @members.filter_map((id, member) => {
    if call.is_from(member.person.phone, code) { copy id } else { none }
  })

  if not owners.is_empty() { return owners }

  var sought = Set<Text>()
  for place, case in @cases {
    invariant every id: Text {
      sought.has(id) == is_sought_through(from, id, @cases[..place], code)
    }

    _ = sought.swap_remove(case.person.id)  // Only someone's latest case counts.
    if case.has_rung_contact(from, code) { sought.add(case.person.id) }
  }

  sought.keys()
}

fn may_concern(call: IncomingCall, person: Enrollment, code: CountryCode?) -> Bool {
  call.person == person.id or is_from_own_or_contact(call, person, code)
}

fn is_from_own_or_contact(call: IncomingCall, person: Enrollment, code: CountryCode?) -> Bool {
  call.from is some(number) and person.has_number(number, code)
}

// ## Paging staff

pub fn Desk.add_alert(edit self, take subject: AlertSubject, at: Moment) {
  @last_number += 1
  @alerts.push(Alert { number: @last_number, at, subject })
}

// A message that staff are owed. `number` is its case's or its alert's.
pub data Page { number: Int, topic: Topic }

pub fn Desk.pages(self) -> List<Page> {
  claim every case in @cases {
    every topic in case.unsent { result.has(Page { number: case.number, topic }) }
  }

  claim every alert in @alerts {
    result.has(Page { number: alert.number, topic: topic_of(alert.subject) })
  }

  // Good news is only paged while its case owes it.
  claim every page in result {
    if page.topic is :found_well {
      any case in @cases { case.number == page.number and case.unsent.has(:found_well) }
    }
  }

  @cases.flat_map(case => case.unsent.map(topic => Page { number: case.number, topic }))
    + @alerts.map(alert => Page { number: alert.number, topic: topic_of(alert.subject) })
}

// Returns the pages that may go now. Good news waits for its case's alarm.
pub fn Desk.pages_to_send(self) -> List<Page> {
  claim every page: Page {
    result.has(page) == (@pages().has(page) and not @is_ahead_of_alarm(page))
  }

  prove every later in 0..@cases.size {
    every place in 0..later { @cases[place].number < @cases[later].number }
  }

  @pages().filter(page => {
    page.topic is not :found_well
      or not (@case_numbered(page.number) is some(case) and case.owes_alarm())
  })
}

// It's good news of a case whose page for help, or as unresolved, hasn't got through.
pub spec fn Desk.is_ahead_of_alarm(self, page: Page) -> Bool {
  page.topic is :found_well and any case in @cases {
    case.number == page.number and (case.unsent.has(:help) or case.unsent.has(:unresolved))
  }
}

pub fn Desk.mark_paged(edit self, page: Page, now: Moment) {
  // It strikes off that page, once, and no other.
  claim every alert in old @alerts { @alerts.has(alert) == (alert.number != page.number) }
  claim every place, was in old @cases {
    every topic: Topic {
      is_sent = was.number == page.number and topic == page.topic and was.unsent.has(topic)
      @cases[place].unsent.count_of(topic)
        == was.unsent.count_of(topic) - if is_sent { 1 } else { 0 }
    }
  }

  // A page that asks staff to act starts the wait for a reminder.
  claim if page.topic is :help | :unresolved
      and @follow_ups.all.get(page.number) is some(follow_up) {
    follow_up.notice == :told(at: now)
  }

  prove every later in 0..@alerts.size {
    every place in 0..later { @alerts[place].number < @alerts[later].number }
  }

  prove every later in 0..@cases.size {
    every place in 0..later { @cases[place].number < @cases[later].number }
  }

  @alerts.retain(alert => alert.number != page.number)
  if edit @cases.first_where(case => case.number == page.number) is some(case) {
    if page.topic is :found_well and case.unsent.has(:found_well) {
      @follow_ups.note_good_news(page.number)
    }

    case.mark_paged(page.topic, now)
  }

  @follow_ups.mark_paged(page.number, page.topic, now)
}

// ## Following up

// Applies a take or a close as of when it was sent. Returns false if there's no such follow-up.
pub fn Desk.take_action(
  edit self,
  action: Action,
  sent: Moment,
  now: Moment,
  order: Order = :by_clock,
) -> Bool {
  // It changes no case and withdraws no page.
  claim identical(self, Desk { ..old self, follow_ups: @follow_ups })
  claim every number, was in old @follow_ups.all {
    @follow_ups.all.get(number) is some(follow_up)
      and if number == action.number {
        has_recorded(was, follow_up, action, sent, now, order)
      } else {
        follow_up == was
      }
  }

  @follow_ups.record(action, sent, now, order)
}

// The reminder of all that are overdue, apart from requests for help. No follow-up has its number.
pub const shared_reminder = Page { number: 0, topic: :unresolved }

// Returns the reminders that are due. Unlike pages they aren't queued, so they can't pile up.
pub fn Desk.reminders(self) -> List<Page> {
  claim every number, follow_up in @follow_ups.all {
    if follow_up.is_overdue() {
      if follow_up.is_help {
        result.has(Page { number, topic: :help })
      } else {
        result.has(shared_reminder) == (@follow_ups.last_shared is none)
      }
    }
  }

  claim every reminder in result {
    reminder == shared_reminder
      or (@follow_ups.all.get(reminder.number) is some(follow_up) and follow_up.is_overdue())
  }

  var due = @follow_ups.overdue_help().map(number => Page { number, topic: :help })
  if @follow_ups.last_shared is none and not @follow_ups.overdue_others().is_empty() {
    due.push(shared_reminder)
  }

  due
}

// `listed` has the follow-ups that were in it when it was started.
pub fn Desk.mark_reminded(edit self, reminder: Page, listed: [Int], now: Moment) {
  // It goes in no history, and holds back no good news.
  claim identical(self, Desk { ..old self, follow_ups: @follow_ups })

  @follow_ups.mark_reminded(listed, reminder.topic is :help, now)
}

pub fn Desk.case_numbered(self, number: Int) -> read Case? {
  claim match result {
    some(found) => found.number == number and @cases.has(found)
    none => every case in @cases { case.number != number }
  }

  prove every later in 0..@cases.size {
    every place in 0..later { @cases[place].number < @cases[later].number }
  }

  case = try @cases.get(@cases.partition_point(case => case.number < number))
  if case.number == number { case } else { none }
}
