// What staff have to deal with: each case that they were handed, and each request for help that
// fits no case. A follow-up has the number of its case or its alert.
import bytes { Bytes }
import time { Date }
import zone { Zone }
import ./calls { IncomingCall }
import ./cases { Case, Topic }
import ./requests { Enrollment, Name }
import ./roster { date_at }
import ./schedule { Span }

pub type Subject =
  | case(id: Text)  // which the desk still has
  | old_case(Case)  // which it has forgotten, so that no call can be matched to it
  | request(Request)

pub data Request { call: IncomingCall, at: Moment, paged: Moment? = none }

pub type Note = Name
pub type Deed = took | closed(Note)

// A take or a close. `requests_seen` is the follow-up's `requests` in the saved state when it was
// sent. It covers those, whatever the clock has done since.
pub data Action { number: Int, by: Name, deed: Deed, requests_seen: Int }

pub data Entry { at: Moment, by: Name, deed: Deed }

pub type Standing = waiting | taken | closed

// Where it is in the wait for a reminder. `unpaged` lasts from a request until a page gets through.
pub type Notice = unpaged | told(at: Moment) | overdue(since: Moment)

pub data Timing { remind_after: Duration = 5m, visit_time: Duration = 1h }

pub type FollowUp {
  pub readonly subject: Subject,
  pub readonly is_help: Bool,
  pub readonly named: List<Enrollment>,  // by its pages for help, apart from its case's own person
  pub readonly requests: Int,            // how often it has been handed to staff
  pub readonly asked: Moment,            // the latest of those times
  pub readonly notice: Notice = :unpaged,
  pub readonly history: List<Entry> = [],
  pub readonly last_take: Entry? = none,
  pub readonly is_taken: Bool = false,  // `last_take` covers the latest request, and hasn't run out
  pub readonly closed: Moment? = none,  // the last close, if that covers the latest request

  // Staff were paged `found_well`, and no page for help has named the person since.
  pub readonly has_good_news: Bool = false,
}

pub FollowUp is Bytes

fn FollowUp.of_case(case: Case) -> FollowUp {
  handed_over = case.times_handed_over()
  FollowUp {
    subject: :case(id: case.person.id),
    is_help: case.outcome is some(:with_staff(:help)),
    named: case.phone_owners,
    requests: handed_over.size,
    asked: handed_over.max() else panic("a case's history says when it went to staff"),
    notice: if case.last_paged() is some(at) { :told(at) } else { :unpaged },
  }
}

pub fn FollowUp.person_id(self) -> Str? {
  match @subject {
    :case(id) => id
    :old_case(case) => case.person.id
    :request(_) => none
  }
}

pub fn FollowUp.standing(self) -> Standing {
  if @closed is not none { :closed } else if @is_taken { :taken } else { :waiting }
}

// It's listed through the day after it's closed.
pub fn FollowUp.is_listed(self, today: Date, local: Zone) -> Bool {
  closed = @closed else return true
  today.day_number() <= date_at(closed, local).day_number() + 1
}

// A message was waiting to be read during `unread`, so what happened then is later than it. A time
// after that comes from a clock that has been set back since.
fn is_later(moment: Moment, unread: Span) -> Bool { unread.from < moment < unread.to }

fn FollowUp.ask_for_help(edit self, named: [Enrollment], unread: Span) {
  ids = Set.of(named.map(person => person.id))
  @named = @named.filter(person => not ids.has(person.id)) + named
  @is_help = true
  @requests += 1
  @asked = max(@asked, unread.from)
  @notice = :unpaged
  if @closed is some(closed) and not is_later(closed, unread) { @closed = none }
  if @last_take is some(last) and not is_later(last.at, unread) { @is_taken = false }
}

fn FollowUp.record(edit self, action: Action, sent: Moment, now: Moment) {
  covers_latest = action.requests_seen == @requests or @asked < sent <= now
  entry = Entry { at: min(sent, now), by: action.by, deed: action.deed }
  unread = Span { from: entry.at, to: now }
  @history.push(entry)
  match action.deed {
    :took => {
      if @last_take is some(last) and is_later(last.at, unread) { return }
      @last_take = entry
      @is_taken = covers_latest
    }
    :closed(_) => {
      if @closed is some(closed) and is_later(closed, unread) { return }
      if covers_latest { @closed = entry.at }
    }
  }
}

pub fn FollowUp.overdue_since(self) -> Moment? {
  if @standing() is :waiting and @notice is :overdue(since) { since } else { none }
}

// Returns when it becomes overdue, if staff do nothing.
fn FollowUp.next_due(self, timing: Timing) -> Moment? {
  if @closed is not none { return none }
  if @is_taken and @last_take is some(last) { return last.at + timing.visit_time }
  if @notice is :told(at) { at + timing.remind_after } else { none }
}

fn FollowUp.review(edit self, now: Moment, timing: Timing) {
  // After the clock is set back, nothing waits for it to catch up.
  if @notice is :told(at) and at > now { @notice = :told(at: now) }
  if edit @last_take is some(last) { last.at = min(last.at, now) }
  if @closed is some(closed) and closed > now { @closed = now }

  if @next_due(timing) is some(due) and due <= now {
    @is_taken = false
    @notice = :overdue(since: due)
  }
}

// ## The list

pub type FollowUps {
  pub readonly all: Map<Int, FollowUp> = Map(),
  // when that reminder got through, until the next may go
  pub readonly last_shared: Moment? = none,
}

pub FollowUps is Bytes

pub fn FollowUps.new() -> FollowUps { FollowUps {} }

// Gives a follow-up to each of these cases that staff have, unless it has one.
pub fn FollowUps.open_cases(edit self, current: [Case]) {
  for case in current {
    if case.is_with_staff() and not @all.has(case.number) {
      @all[case.number] = FollowUp.of_case(case)
    }
  }
}

pub fn FollowUps.open_request(
  edit self,
  number: Int,
  call: IncomingCall,
  at: Moment,
  named: [Enrollment],
) {
  subject = Subject.request(Request { call, at })
  @all[number] = FollowUp { subject, is_help: true, named, requests: 1, asked: at }
}

// A request for help has just gone on this case, after waiting to be read during `unread`.
pub fn FollowUps.ask_for_help(edit self, case: Case, unread: Span) {
  if edit @all.get(case.number) is some(follow_up) {
    follow_up.ask_for_help(case.phone_owners, unread)
  } else {
    @all[case.number] = FollowUp.of_case(case)
  }
}

// Takes over a case that staff have, and that the desk is about to forget.
pub fn FollowUps.keep(edit self, case: Case) {
  edit follow_up = @all.get_or_insert_by(case.number, () => FollowUp.of_case(case))
  follow_up.subject = :old_case(case)
}

// Applies an action as of when it was sent. Returns false if there's no such follow-up.
pub fn FollowUps.record(edit self, action: Action, sent: Moment, now: Moment) -> Bool {
  edit follow_up = @all.get(action.number) else return false
  follow_up.record(action, sent, now)
  true
}

pub fn FollowUps.mark_paged(edit self, number: Int, topic: Topic, now: Moment) {
  edit follow_up = @all.get(number) else return
  if topic is :help | :unresolved { follow_up.notice = :told(at: now) }
  if edit follow_up.subject is :request(request) { request.paged = now }
}

pub fn FollowUps.has_good_news(self, number: Int) -> Bool {
  @all.get(number) is some(follow_up) and follow_up.has_good_news
}

pub fn FollowUps.note_good_news(edit self, number: Int) {
  if edit @all.get(number) is some(follow_up) { follow_up.has_good_news = true }
}

// A page for help names these people, so no reminder may repeat older good news of them.
pub fn FollowUps.hold_back_news(edit self, named: Set<Text>) {
  for _, edit follow_up in @all {
    if follow_up.person_id() is some(id) and named.has(id) { follow_up.has_good_news = false }
  }
}

// One whose case or alert is still on the desk is kept, since its pages need it.
pub fn FollowUps.forget_closed(edit self, today: Date, local: Zone) {
  @all.retain((_, follow_up) => {
    follow_up.is_listed(today, local)
      or follow_up.subject is :case(_) | :request(Request { paged: none, .. })
  })
}

// ## Reminders

pub fn FollowUps.review(edit self, now: Moment, timing: Timing) {
  for _, edit follow_up in @all { follow_up.review(now, timing) }
  if @last_shared is some(last) {
    @last_shared = if last + timing.remind_after <= now { none } else { min(last, now) }
  }
}

// Returns when a review next has something to do, or else `latest`.
pub fn FollowUps.next_event(self, latest: Moment, timing: Timing) -> Moment {
  var soonest = latest
  if @last_shared is some(last) { soonest = min(soonest, last + timing.remind_after) }
  for _, follow_up in @all {
    if follow_up.next_due(timing) is some(due) { soonest = min(soonest, due) }
  }

  soonest
}

// Returns the requests for help that are overdue. The longest overdue is first, so that each gets
// its turn if the pager can't keep up.
pub fn FollowUps.overdue_help(self) -> List<Int> {
  overdue = @all.filter_map((number, follow_up) => {
    if follow_up.is_help and follow_up.overdue_since() is some(since) {
      (since, number)
    } else {
      none
    }
  })

  overdue.sorted().map(entry => entry.1)
}

// Returns the others that are overdue, in order of number. They share one reminder.
pub fn FollowUps.overdue_others(self) -> List<Int> {
  overdue = @all.filter_map((number, follow_up) => {
    if not follow_up.is_help and follow_up.overdue_since() is not none { number } else { none }
  })

  overdue.sorted()
}

// A reminder that lists these has got through. It doesn't count for a request for help that came
// while it was being sent.
pub fn FollowUps.mark_reminded(edit self, listed: [Int], is_help: Bool, now: Moment) {
  if not is_help { @last_shared = now }
  for number in listed {
    edit follow_up = @all.get(number) else continue
    if follow_up.is_help == is_help and follow_up.notice is :overdue(_) {
      follow_up.notice = :told(at: now)
    }
  }
}
