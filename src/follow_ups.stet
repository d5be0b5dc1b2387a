// What staff have to deal with: each case that they were handed, and each request for help that
// fits no case. A follow-up has the number of its case or its alert.
import bytes { Bytes }
import time { Date }
import zone { Zone }
import ./calls { IncomingCall }
import ./cases { Case, Topic }
import ./order { Arrival, Stamps }
import ./phones { CountryCode }
import ./requests { Enrollment, Name }
import ./roster { date_at }

pub type FollowUpSubject =
  | case(id: Text)  // which the desk still has
  | old_case(Case)  // which it has forgotten, so that no call can be matched to it
  | unmatched(UnmatchedCall)

pub FollowUpSubject is Bytes { unmatched as "request" }

// A request for help that fits no case.
pub data UnmatchedCall {
  call: IncomingCall,
  at: Moment,
  paged: Moment? = none,

  // The one that it was matched under, so that `status` and later runs can tell whose phone it was.
  country_code: CountryCode? = none,
}

pub type Note = Name
pub type Deed = took | closed(Note)

// A take or a close. `requests_seen` is the follow-up's `requests` in the saved state when it was
// sent. It covers those, whatever the clock has done since.
pub data Action { number: Int, by: Name, deed: Deed, requests_seen: Int }

// A take or a close in a follow-up's history.
pub data StaffEntry { at: Moment, by: Name, deed: Deed }

pub type Standing = waiting | taken | closed

// Where it is in the wait for a reminder. `unpaged` lasts from a request until a page gets through.
pub type Notice = unpaged | told(at: Moment) | overdue(since: Moment)

pub data Timing { remind_after: Duration = 5m, visit_time: Duration = 1h }

pub type FollowUp {
  pub readonly subject: FollowUpSubject,
  pub readonly is_help: Bool,
  pub readonly named: List<Enrollment>,  // by its pages for help, apart from its case's own person
  pub readonly requests: Int,            // how often it has been handed to staff
  pub readonly asked: Moment,            // the latest of those times
  pub readonly notice: Notice = :unpaged,
  pub readonly history: List<StaffEntry> = [],
  pub readonly last_take: StaffEntry? = none,
  pub readonly is_taken: Bool = false,  // `last_take` covers the latest request, and hasn't run out
  pub readonly closed: Moment? = none,  // the last close, if that covers the latest request

  // Staff were paged `found_well`, and no page for help has named the person since.
  pub readonly has_good_news: Bool = false,
}
  // It's only ever closed or taken by someone who's named in its history.
  claim if @closed is not none {
    any entry in @history { entry.deed is :closed(_) }
  }
  claim if @is_taken {
    @last_take is not none and any entry in @history { entry.deed is :took }
  }

pub FollowUp is Bytes

fn FollowUp.of_case(case: Case) -> FollowUp {
  handed_over = case.times_handed_over()
  FollowUp {
    subject: :case(id: case.person.id),
    is_help: case.outcome is some(:with_staff(:help)),
    named: case.phone_owners,
    requests: handed_over.size,
    asked: handed_over.max() else panic("a case's history says when it went to staff"),
    notice: if case.last_paged() is some(at) { :told(at) } else { :unpaged },
  }
}

pub fn FollowUp.person_id(self) -> Str? {
  match @subject {
    :case(id) => id
    :old_case(case) => case.person.id
    :unmatched(_) => none
  }
}

pub fn FollowUp.standing(self) -> Standing {
  if @closed is not none { :closed } else if @is_taken { :taken } else { :waiting }
}

// It's listed through the day after it's closed.
pub fn FollowUp.is_listed(self, today: Date, local: Zone) -> Bool {
  closed = @closed else return true
  today.day_number() <= date_at(closed, local).day_number() + 1
}

fn FollowUp.ask_for_help(edit self, named: [Enrollment], request: Arrival) {
  ids = Set.of(named.map(person => person.id))
  @named = @named.filter(person => not ids.has(person.id)) + named
  @is_help = true
  @requests += 1
  @asked = max(@asked, request.at())
  @notice = :unpaged
  if @closed is some(closed) and not request.precedes(closed) { @closed = none }
  if @last_take is some(last) and not request.precedes(last.at) { @is_taken = false }
}

fn FollowUp.record(edit self, action: Action, arrival: Arrival) {
  claim has_recorded(old self, self, action, arrival)

  covers_latest = action.requests_seen == @requests or arrival.follows(@asked)
  entry = StaffEntry { at: arrival.at(), by: action.by, deed: action.deed }
  @history.push(entry)
  match action.deed {
    :took => {
      if @last_take is some(last) and arrival.precedes(last.at) { return }
      @last_take = entry
      @is_taken = covers_latest
    }
    :closed(_) => {
      if @closed is some(closed) and arrival.precedes(closed) { return }
      if covers_latest { @closed = entry.at }
    }
  }
}

// An action counts if it's known to come after the latest request, and never if it came before.
pub spec fn has_recorded(
  was: FollowUp,
  follow_up: FollowUp,
  action: Action,
  arrival: Arrival,
) -> Bool {
  Arrival { sent_at, read_at, order } = arrival
  is_after = action.requests_seen == was.requests or match order {
    :in_turn => true
    :by_clock => was.asked < sent_at and sent_at <= read_at
    :unknown => false
  }

  follow_up.history
      == was.history + [StaffEntry { at: min(sent_at, read_at), by: action.by, deed: action.deed }]
    and (follow_up.closed is not none)
      == (was.closed is not none or (action.deed is :closed(_) and is_after))
    and (was.is_taken or not follow_up.is_taken or (action.deed is :took and is_after))
}

// If I ask for help, a close that staff sent before that doesn't end it, whichever is read first,
// and whatever the clock said when each was sent and read.
pub proof fn close_never_covers_later_request(
  was: FollowUp,
  stamps: Stamps,
  action: Action,
  close: Posted,
  request: Posted,
  first_read: Moment,
  second_read: Moment,
) {
  require was.closed is none, action.requests_seen <= was.requests
  require close.at <= close.stamp < request.stamp

  spec start = Progress { follow_up: was, stamps }
  claim start.after_action(action, close, first_read).after_request(request, second_read).is_open()
  claim start.after_request(request, first_read).after_action(action, close, second_read).is_open()
}

// These are only for that proof, and read messages as the worker does.
data Posted { at: Moment, stamp: Moment }
data Progress { follow_up: FollowUp, stamps: Stamps }

fn Progress.after_request(take self, message: Posted, now: Moment) -> Progress {
  var next = self
  arrival = next.stamps.place(message.stamp, message.at, now)
  next.follow_up.ask_for_help([], arrival)
  next
}

fn Progress.after_action(take self, action: Action, message: Posted, now: Moment) -> Progress {
  var next = self
  arrival = next.stamps.place(message.stamp, message.at, now)
  next.follow_up.record(action, arrival)
  next
}

spec fn Progress.is_open(self) -> Bool { @follow_up.closed is none }

pub fn FollowUp.overdue_since(self) -> Moment? {
  if @standing() is :waiting and @notice is :overdue(since) { since } else { none }
}

// Returns when it becomes overdue, if staff do nothing.
fn FollowUp.next_due(self, timing: Timing) -> Moment? {
  if @closed is not none { return none }
  if @is_taken and @last_take is some(last) { return last.at + timing.visit_time }
  if @notice is :told(at) { at + timing.remind_after } else { none }
}

fn FollowUp.review(edit self, now: Moment, timing: Timing) {
  // After the clock is set back, nothing waits for it to catch up.
  if @notice is :told(at) and at > now { @notice = :told(at: now) }
  if edit @last_take is some(last) { last.at = min(last.at, now) }
  if @closed is some(closed) and closed > now { @closed = now }

  if @next_due(timing) is some(due) and due <= now {
    @is_taken = false
    @notice = :overdue(since: due)
  }
}

// ## The list

pub type FollowUps {
  pub readonly all: Map<Int, FollowUp> = Map(),
  // when that reminder got through, until the next may go
  pub readonly last_shared: Moment? = none,
}
  // Only staff close one, and only a closed one is ever dropped.
  claim every method except [record] { stay_open(old @all, @all) }

pub spec fn stay_open(were: Map<Int, FollowUp>, all: Map<Int, FollowUp>) -> Bool {
  every number, was in were {
    if was.closed is none {
      all.get(number) is some(follow_up) and follow_up.closed is none
    }
  }
}

pub FollowUps is Bytes

pub fn FollowUps.new() -> FollowUps { FollowUps {} }

// Any that are new are waiting, and the others are as they were.
pub spec fn only_opened(were: Map<Int, FollowUp>, all: Map<Int, FollowUp>) -> Bool {
  (every number, was in were { all.get(number) == was }) and every number, follow_up in all {
    were.has(number) or (follow_up.closed is none and not follow_up.is_taken)
  }
}

// Gives a follow-up to each of these cases that staff have, unless it has one.
pub fn FollowUps.open_cases(edit self, current: [Case]) {
  claim every case in current {
    if case.outcome is some(:with_staff(_)) { @all.has(case.number) }
  }

  claim only_opened(old @all, @all) and @last_shared == old @last_shared

  for case in current {
    if case.is_with_staff() and not @all.has(case.number) {
      @all[case.number] = FollowUp.of_case(case)
    }
  }
}

pub fn FollowUps.open_unmatched(
  edit self,
  number: Int,
  call: IncomingCall,
  at: Moment,
  named: [Enrollment],
  country_code: CountryCode?,
) {
  claim only_opened(old @all, @all) and @all.has(number)

  if @all.has(number) { return }
  subject = FollowUpSubject.unmatched(UnmatchedCall { call, at, country_code })
  @all[number] = FollowUp { subject, is_help: true, named, requests: 1, asked: at }
}

// A request for help has just gone on this case.
pub fn FollowUps.ask_for_help(edit self, case: Case, request: Arrival) {
  claim if case.outcome is some(:with_staff(:help)) { @waits_for_help(case.number, request) }

  if edit @all.get(case.number) is some(follow_up) {
    follow_up.ask_for_help(case.phone_owners, request)
  } else {
    @all[case.number] = FollowUp.of_case(case)
  }
}

// It's waiting, unless staff took or closed it while the request was still to be read.
pub spec fn FollowUps.waits_for_help(self, number: Int, request: Arrival) -> Bool {
  follow_up = @all.get(number) else return false
  follow_up.is_help
    and (follow_up.closed is none or (follow_up.closed is some(at) and request.was_waiting_at(at)))
    and (not follow_up.is_taken
      or (follow_up.last_take is some(last) and request.was_waiting_at(last.at)))
}

// Takes over a case that staff have, and that the desk is about to forget.
pub fn FollowUps.keep(edit self, case: Case) {
  claim @all.get(case.number)?.subject is some(:old_case(kept)) and kept == case
  claim every number, _ in old @all { @all.has(number) }

  edit follow_up = @all.get_or_insert_by(case.number, () => FollowUp.of_case(case))
  follow_up.subject = :old_case(case)
}

// Applies an action as of when it was sent. Returns false if there's no such follow-up.
pub fn FollowUps.record(edit self, action: Action, arrival: Arrival) -> Bool {
  claim every number, was in old @all {
    @all.get(number) is some(follow_up)
      and if number == action.number {
        has_recorded(was, follow_up, action, arrival)
      } else {
        follow_up == was
      }
  }

  edit follow_up = @all.get(action.number) else return false
  follow_up.record(action, arrival)
  true
}

pub fn FollowUps.mark_paged(edit self, number: Int, topic: Topic, now: Moment) {
  edit follow_up = @all.get(number) else return
  if topic is :help | :unresolved { follow_up.notice = :told(at: now) }
  if edit follow_up.subject is :unmatched(unmatched) { unmatched.paged = now }
}

pub fn FollowUps.has_good_news(self, number: Int) -> Bool {
  @all.get(number) is some(follow_up) and follow_up.has_good_news
}

pub fn FollowUps.note_good_news(edit self, number: Int) {
  if edit @all.get(number) is some(follow_up) { follow_up.has_good_news = true }
}

// A page for help names these people, so no reminder may repeat older good news of them.
pub fn FollowUps.hold_back_news(edit self, named: Set<Text>) {
  claim every _, follow_up in @all {
    if follow_up.person_id() is some(id) and named.has(id) { not follow_up.has_good_news }
  }

  for _, edit follow_up in @all {
    if follow_up.person_id() is some(id) and named.has(id) { follow_up.has_good_news = false }
  }
}

// One whose case or alert is still on the desk is kept, since its pages need it.
pub fn FollowUps.forget_closed(edit self, today: Date, local: Zone) {
  @all.retain((_, follow_up) => {
    follow_up.is_listed(today, local)
      or follow_up.subject is :case(_) | :unmatched(UnmatchedCall { paged: none, .. })
  })
}

// ## Reminders

pub spec fn FollowUp.is_overdue(self) -> Bool {
  @closed is none and not @is_taken and @notice is :overdue(_)
}

// Its take has lasted the visit time, or it has waited its time since staff were last told.
pub spec fn FollowUp.has_run_out(self, now: Moment, timing: Timing) -> Bool {
  @closed is none
    and if @is_taken {
      @last_take is some(last) and min(last.at, now) + timing.visit_time <= now
    } else {
      @notice is :told(at) and min(at, now) + timing.remind_after <= now
    }
}

pub spec fn FollowUp.is_on_the_clock(self, now: Moment) -> Bool {
  not (@notice is :told(at) and at > now) and not (@last_take is some(last) and last.at > now)
}

// When it's next to become overdue, or the shared reminder may go again, is no earlier than this.
pub spec fn FollowUps.can_rest_until(self, moment: Moment, timing: Timing) -> Bool {
  not (@last_shared is some(last) and last + timing.remind_after < moment)
    and every _, follow_up in @all {
      follow_up.closed is not none
        or if follow_up.is_taken {
          follow_up.last_take is some(last) and moment <= last.at + timing.visit_time
        } else {
          not (follow_up.notice is :told(at) and at + timing.remind_after < moment)
        }
    }
}

pub spec fn FollowUps.has_work(self, now: Moment, timing: Timing) -> Bool {
  (@last_shared is some(last) and last + timing.remind_after <= now)
    or any _, follow_up in @all { follow_up.has_run_out(now, timing) }
}

pub fn FollowUps.review(edit self, now: Moment, timing: Timing) {
  claim every number, was in old @all {
    @all.get(number) is some(follow_up)
      and follow_up.is_overdue() == (was.is_overdue() or was.has_run_out(now, timing))
  }

  // However the clock has jumped, no wait has more than its full time left.
  claim every _, follow_up in @all { follow_up.is_on_the_clock(now) }
  claim if @last_shared is some(last) { last <= now }

  // The next shared reminder may go once its time has passed, and no sooner.
  claim (@last_shared is none)
    == if old @last_shared is some(last) { last + timing.remind_after <= now } else { true }

  for _, edit follow_up in @all { follow_up.review(now, timing) }
  if @last_shared is some(last) {
    @last_shared = if last + timing.remind_after <= now { none } else { min(last, now) }
  }
}

// Returns when a review next has something to do, or else `latest`.
pub fn FollowUps.next_event(self, latest: Moment, timing: Timing) -> Moment {
  claim result <= latest and @can_rest_until(result, timing)
  claim every now: Moment { now < result or latest <= now or @has_work(now, timing) }

  var soonest = latest
  if @last_shared is some(last) { soonest = min(soonest, last + timing.remind_after) }
  for _, follow_up in @all {
    if follow_up.next_due(timing) is some(due) { soonest = min(soonest, due) }
  }

  soonest
}

// Returns the requests for help that are overdue. The longest overdue is first, so that each gets
// its turn if the pager can't keep up.
pub fn FollowUps.overdue_help(self) -> List<Int> {
  claim every number: Int {
    result.has(number)
      == (@all.get(number) is some(follow_up) and follow_up.is_help and follow_up.is_overdue())
  }

  overdue = @all.filter_map((number, follow_up) => {
    if follow_up.is_help and follow_up.overdue_since() is some(since) {
      (since, number)
    } else {
      none
    }
  })

  overdue.sorted().map(entry => entry.1)
}

// Returns the others that are overdue, in order of number. They share one reminder.
pub fn FollowUps.overdue_others(self) -> List<Int> {
  claim result.is_sorted() and every number: Int {
    result.has(number)
      == (@all.get(number) is some(follow_up) and not follow_up.is_help and follow_up.is_overdue())
  }

  overdue = @all.filter_map((number, follow_up) => {
    if not follow_up.is_help and follow_up.overdue_since() is not none { number } else { none }
  })

  overdue.sorted()
}

// A reminder that lists these has got through. It doesn't count for a request for help that came
// while it was being sent.
pub fn FollowUps.mark_reminded(edit self, listed: [Int], is_help: Bool, now: Moment) {
  claim is_help or @last_shared == now
  claim every number, was in old @all {
    if listed.has(number) and was.is_help == is_help and was.notice is :overdue(_) {
      @all.get(number)?.notice == :told(at: now)
    }
  }

  claim every number, was in old @all {
    (listed.has(number) and was.is_help == is_help) or @all.get(number) == was
  }

  if not is_help { @last_shared = now }
  for count, number in listed {
    invariant every other, was in old @all {
      is_told = listed[..count].has(other) and was.is_help == is_help and was.notice is :overdue(_)
      @all.get(other) == if is_told { FollowUp { ..was, notice: :told(at: now) } } else { was }
    }

    edit follow_up = @all.get(number) else continue
    if follow_up.is_help == is_help and follow_up.notice is :overdue(_) {
      follow_up.notice = :told(at: now)
    }
  }
}
