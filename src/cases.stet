// One person's case on one day: whom to call next, how it ended and what staff have to be told.
import bytes { Bytes }
import time { Date }
import ./calls { Call, Callee, Ending, IncomingCall, Role, Signal }
import ./order { Arrival }
import ./phones { CountryCode, is_same_number, same_in_full }
import ./requests { Enrollment }
import ./schedule { Policy, Schedule, first_free, is_during }

pub type Outcome = confirmed | excused(Excuse) | with_staff(Reason)
pub type Excuse = away | withdrawn

pub type Reason =
  | help
  | nobody_confirmed
  | out_of_time
  | drained
  | missed(through: Date)
  | clock_went_back

// What a page to staff is about. `found_well` follows a case that they already have, and `worker`
// is news of the worker itself.
pub type Topic = help | unresolved | found_well | worker

pub data CaseEntry { at: Moment, event: Event }
pub type Event = called(Call, Ending) | called_in(IncomingCall) | closed(Outcome) | paged(Topic)

pub type Case {
  pub readonly number: Int,
  pub readonly person: Enrollment,
  pub readonly schedule: Schedule,
  pub readonly outcome: Outcome? = none,
  pub readonly call: Call? = none,  // the one that's on a line now
  pub readonly history: List<CaseEntry> = [],
  pub readonly unsent: List<Topic> = [],  // the pages that staff are still owed

  // The others from whose phones help was asked for. They're kept while a page for help is owed.
  pub readonly phone_owners: List<Enrollment> = [],

  // A page for help has named the person since `call` began.
  pub readonly is_call_overtaken: Bool = false,
}
  // Nobody is marked well unless a person pressed 1, on a call that no machine answered.
  claim if @outcome is some(:confirmed) {
    any entry in @history { is_proof_of_life(entry.event) }
  }

  // Once 9 has been pressed, the case is with staff as a request for help.
  claim if @call is some(call) and call.signals.has(:help_key) {
    @outcome is some(:with_staff(:help))
  }
  claim every entry in @history {
    if is_request_for_help(entry.event) { @outcome is some(:with_staff(:help)) }
  }

  // Staff have been paged about each case that they were handed, or are still owed the page.
  claim if @outcome is some(:with_staff(reason)) {
    @unsent.has(alarm_for(reason))
      or any entry in @history { entry.event is :paged(topic) and topic == alarm_for(reason) }
  }

  // Only a request for help changes an outcome.
  claim every method {
    (old @outcome) is none or @outcome == old @outcome or @outcome is some(:with_staff(:help))
  }

  // It only becomes a request for help if someone asked.
  claim every pub method {
    if @outcome is some(:with_staff(:help)) and @outcome != old @outcome {
      (@call is some(on_line) and on_line.signals.has(:help_key))
        or any entry in @history { is_request_for_help(entry.event) }
    }
  }

  // Any other reason for going to staff is given by `hand_to_staff`, whose callers answer for it.
  claim every method except [hand_to_staff, review] {
    if @outcome is some(:with_staff(given)) { given is :help or @outcome == old @outcome }
  }

  // Only the end of a call, or a caller, confirms it.
  claim every pub method except [end_call, take_incoming] {
    if @outcome is some(:confirmed) { @outcome == old @outcome }
  }

  // Nothing but `excuse` excuses it.
  claim every method except [excuse] {
    if @outcome is some(:excused(_)) { @outcome == old @outcome }
  }

  // Staff are never owed good news that a request for help has overtaken. It's a rule on changes,
  // so that a saved case isn't refused for it.
  claim every pub method { (old self).owes_stale_news() or not @owes_stale_news() }

  // A page stays owed until it's marked as sent, unless a request for help withdraws good news.
  claim every method except [mark_paged, hold_back_news] {
    (old @unsent).is_prefix_of(@unsent)
      or @unsent == (old @unsent).filter(topic => topic is not :found_well) + [:help]
  }

  // Only the end of a call, or a caller, brings good news.
  claim every pub method except [end_call, take_incoming] {
    (old @unsent).has(:found_well) or not @unsent.has(:found_well)
  }

  // Only a request for help overtakes a call, which stays so until it ends.
  claim every method except [end_call, hold_back_news] {
    @is_call_overtaken == old @is_call_overtaken
  }

  // Nobody drops off a page for help that's still owed.
  claim every method {
    not @unsent.has(:help) or every was in old @phone_owners {
      any owner in @phone_owners { owner.id == was.id }
    }
  }

  // A case stays that of one person and one day, and nothing is ever taken out of its history.
  claim every method {
    @number == old @number
      and @person.id == old @person.id
      and @schedule == old @schedule
      and (old @history).is_prefix_of(@history)
  }

pub Case is Bytes

// These three are only for the claims above, which also run on a case that's read from the disk.
fn is_proof_of_life(event: Event) -> Bool {
  match event {
    :called(call, _) =>
      call.signals.has(:human) and call.signals.has(:well_key) and not call.signals.has(:machine)
    :called_in(call) => call.key is :well
    :closed(_) | :paged(_) => false
  }
}

fn is_request_for_help(event: Event) -> Bool {
  match event {
    :called(call, _) => call.signals.has(:help_key)
    :called_in(call) => call.key is :help
    :closed(_) | :paged(_) => false
  }
}

// No call starts after a request for help, so only a caller can have newer news.
spec fn Case.owes_stale_news(self) -> Bool {
  if @outcome is not some(:with_staff(:help)) { return false }
  @unsent.has(:found_well) and any place, asked in @history {
    asked.event is :closed(:with_staff(:help)) and not any later, news in @history {
      later > place and news.event is :called_in(call) and call.key is :well
    }
  }
}

table alarm_for(reason: Reason) -> Topic {
  :help => :help
  else  => :unresolved
}

pub fn Case.new(number: Int, take person: Enrollment, take day_schedule: Schedule) -> Case {
  Case { number, person, schedule: day_schedule }
}

pub fn Case.is_open(self) -> Bool { @outcome is none }

pub fn Case.is_with_staff(self) -> Bool { @outcome is some(:with_staff(_)) }

pub fn Case.times_handed_over(self) -> List<Moment> {
  @history.filter(entry => entry.event is :closed(:with_staff(_))).map(entry => entry.at)
}

// Returns when staff were last paged to deal with it, unless they're still owed that page.
pub fn Case.last_paged(self) -> Moment? {
  if @outcome is some(:with_staff(reason)) and @unsent.has(alarm_for(reason)) { return none }
  @history.last_where(entry => entry.event is :paged(:help | :unresolved))?.at
}

pub fn Case.owes_alarm(self) -> Bool { @unsent.has(:help) or @unsent.has(:unresolved) }

pub fn Case.is_finished(self) -> Bool { not @is_open() and @call is none and @unsent.is_empty() }

// New numbers and contacts are used at once. The case keeps the schedule that it was opened with.
pub fn Case.update_person(edit self, take person: Enrollment) {
  proved require person.id == @person.id

  @person = person
}

// ## The search

pub data NextCall { callee: Callee, not_before: Moment }

// Returns none if there's nobody left to try.
pub fn Case.next_call(self, now: Moment, policy: Policy) -> NextCall? {
  // The person isn't phoned before their hours or during a routine, nor again after their hours.
  claim if result is some(next) and next.callee.role is :person {
    next.callee.phone == @person.phone
      and next.not_before >= max(now, @schedule.hours.from)
      and not is_during(next.not_before, @schedule.routines)
      and (next.not_before < @schedule.hours.to or not @has_called(:person))
  }

  // The person is tried first, and then each contact in order, once.
  claim if result is some(next) and next.callee.role is :contact {
    @has_called(:person) and any place, contact in @person.contacts {
      contact.phone == next.callee.phone
        and not @has_called_contact(contact.phone, policy.country_code)
        and every earlier in @person.contacts[..place] {
          @has_called_contact(earlier.phone, policy.country_code)
        }
    }
  }

  claim if result is none {
    @has_called(:person) and every contact in @person.contacts {
      @has_called_contact(contact.phone, policy.country_code)
    }
  }

  // No try comes early, and there's never one too many.
  claim if result is some(next) and next.callee.role is :person {
    @may_try_at(next.not_before, policy)
  }

  // If a try still fits, it comes next, and no later than it has to.
  claim every moment: Moment {
    if now <= moment and @may_try_at(moment, policy) {
      result is some(next) and next.callee.role is :person and next.not_before <= moment
    }
  }

  // Once none fits, the next contact is due at once.
  claim if result is some(next) and next.callee.role is :contact { next.not_before == now }

  if @next_try(now, policy) is some(not_before) {
    callee = Callee { role: :person, name: @person.name, phone: @person.phone }
    return NextCall { callee, not_before }
  }

  contact = try @person.contacts.first_where(
    contact => not @has_called_contact(contact.phone, policy.country_code)
  )
  callee = Callee { role: :contact, name: contact.name, phone: contact.phone }
  NextCall { callee, not_before: now }
}

// Whether the agency's rules let a call to the person themselves start at this moment.
pub spec fn Case.may_try_at(self, moment: Moment, policy: Policy) -> Bool {
  if moment < @schedule.hours.from or is_during(moment, @schedule.routines) { return false }
  latest = @history.last_where(entry => is_try(entry)) else return true

  @history.count(entry => is_try(entry)) < policy.tries
    and latest.at + policy.retry_after <= moment < @schedule.hours.to
    and every entry in @history { entry.event is not :called(_, _) or is_try(entry) }
}

// A call to the person counts as a try, however it ended.
spec fn is_try(entry: CaseEntry) -> Bool {
  entry.event is :called(call, _) and call.callee.role is :person
}

// Returns when to phone the person themselves. The first call is made even if it's late, so that
// busy lines alone don't alarm the relatives.
fn Case.next_try(self, now: Moment, policy: Policy) -> Moment? {
  earliest = max(now, @schedule.hours.from)
  last = @history.last_where(entry => entry.is_call_to(:person))
    else return first_free(earliest, @schedule.routines)

  tries = @history.count(entry => entry.is_call_to(:person))
  if tries >= policy.tries or @has_called(:contact) { return none }

  retry = first_free(max(earliest, last.at + policy.retry_after), @schedule.routines)
  if retry < @schedule.hours.to { retry } else { none }
}

fn CaseEntry.is_call_to(self, role: Role) -> Bool {
  @event is :called(call, _) and call.callee.role == role
}

pub fn Case.has_called(self, role: Role) -> Bool {
  claim result
    == any entry in @history { entry.event is :called(call, _) and call.callee.role == role }

  @history.any(entry => entry.is_call_to(role))
}

pub fn Case.has_called_contact(self, phone: Str, code: CountryCode?) -> Bool {
  claim result == any entry in @history {
    entry.event is :called(call, _) and is_to_contact(call, phone, code)
  }

  @history.any(entry => {
    entry.event is :called(call, _)
      and call.callee.role is :contact
      and is_same_number(call.callee.phone, phone, code)
  })
}

// True if the search has rung this number as a contact's, or is ringing it now.
pub fn Case.has_rung_contact(self, phone: Str, code: CountryCode?) -> Bool {
  claim result
    == (@has_called_contact(phone, code)
      or (@call is some(call) and is_to_contact(call, phone, code)))

  is_ringing = @call is some(call)
    and call.callee.role is :contact
    and is_same_number(call.callee.phone, phone, code)
  is_ringing or @has_called_contact(phone, code)
}

pub spec fn is_to_contact(call: Call, phone: Str, code: CountryCode?) -> Bool {
  call.callee.role is :contact and same_in_full(call.callee.phone, phone, code)
}

pub fn Case.start_call(edit self, line: Int, take callee: Callee, now: Moment) {
  require @call is none
  claim @call is some(call) and call.signals.is_empty()

  @call = Call { line, callee, started: now }
}

// A request for help counts at once, even if a machine answered or the case has been closed.
pub fn Case.hear(edit self, signal: Signal, now: Moment) {
  claim @call is some(call) and call.signals.has(signal)

  // No signal is forgotten or made up, and only a 9 settles anything before the call ends.
  claim @call is some(call) and old @call is some(was) and every other: Signal {
    call.signals.has(other) == (other == signal or was.signals.has(other))
  }

  claim signal is :help_key or @outcome == old @outcome
  claim if signal is :help_key and old @call is some(call) and not call.signals.has(:help_key) {
    @unsent.has(:help)
  }

  var call = @call else panic("only a call that's on a line has signals")
  if call.signals.has(signal) { return }
  if signal is :help_key { @ask_for_help(now) }
  call.signals.push(signal)
  @call = call
}

pub fn Case.end_call(edit self, ending: Ending, now: Moment, code: CountryCode?) {
  claim @call is none and not @is_call_overtaken

  // Only a number that's now the person's own or a contact's can mark them well.
  claim if old @call is some(call) and not @person.trusts(call.callee.phone, code) {
    @outcome == old @outcome and @unsent == old @unsent
  }

  // The call goes into the history once, and that's what the tries are counted from.
  claim (old @call) is not none
  claim if old @call is some(call) {
    is_removed = not @person.trusts(call.callee.phone, code)
    how: Ending = if call.confirms(ending) and is_removed { :number_removed } else { ending }
    @history.get((old @history).size) == CaseEntry { at: now, event: :called(call, how) }
  }

  claim every entry in @history[(old @history).size + 1..] { entry.event is :closed(:confirmed) }

  // From such a number, a person's 1 on a call that ran to its end does count. Nothing else does.
  claim if old @call is some(call)
      and is_persons_one(call)
      and ending is :finished
      and @person.trusts(call.callee.phone, code) {
    took_good_news(old self, self, old @is_call_overtaken)
  } else {
    @outcome == old @outcome and @unsent == old @unsent
  }

  call = @call.take() else panic("only a call that's on a line can end")
  is_refused = call.confirms(ending) and not @person.has_number(call.callee.phone, code)
  how: Ending = if is_refused { :number_removed } else { ending }
  is_well = call.confirms(how)
  @history.push(CaseEntry { at: now, event: :called(call, how) })

  // If help was asked for during the call, whoever is on it may not know.
  if is_well {
    @confirm(now, @is_call_overtaken or @outcome is some(:with_staff(:help)))
  }

  @is_call_overtaken = false
}

pub spec fn is_persons_one(call: Call) -> Bool {
  call.signals.has(:human)
    and call.signals.has(:well_key)
    and not call.signals.has(:machine)
    and not call.signals.has(:help_key)
}

// Good news confirms an open case. One that staff have stays with them, and they're told, unless a
// request for help has overtaken the news. The case's own request may have done so too.
pub spec fn took_good_news(was: Case, case: Case, is_overtaken: Bool) -> Bool {
  if is_overtaken and case.unsent != was.unsent { return false }
  match was.outcome {
    none => case.outcome is some(:confirmed)
    some(:confirmed | :excused(_) | :with_staff(:help)) => case.outcome == was.outcome
    some(:with_staff(_)) =>
      case.outcome == was.outcome and (is_overtaken or case.unsent.has(:found_well))
  }
}

// `is_overtaken` says that a page for help has named the person since the call came.
pub fn Case.take_incoming(
  edit self,
  call: IncomingCall,
  arrival: Arrival,
  is_overtaken: Bool,
  code: CountryCode?,
) {
  // Good news only counts from the person's own phone or a contact's, however it was matched.
  proved require call.key is :help or @person.trusts(call.from, code)

  claim not @is_open() and @history.has(CaseEntry { at: arrival.at(), event: :called_in(call) })
  claim if call.key is :help {
    @unsent == (old @unsent).filter(topic => topic is not :found_well) + [:help]
  }

  claim if call.key is :well {
    took_good_news(old self, self, is_overtaken)
      and (is_overtaken or passed_on_news(old self, self, arrival))
  }

  // Good news isn't paged if it may have been sent before one of the case's requests for help.
  claim if call.key is :well and may_have_later_request(old self, arrival) {
    @unsent == old @unsent
  }

  at = arrival.at()
  if call.key is :help { return @ask_for_help(at, by: call) }
  @history.push(CaseEntry { at, event: :called_in(call) })
  has_later_request = @outcome is some(:with_staff(:help)) and @history.any(entry => {
    entry.event is :closed(:with_staff(:help)) and arrival.may_precede(entry.at)
  })

  @confirm(at, is_overtaken or has_later_request)
}

// Has the page for help that's owed name these people too, once each.
pub fn Case.add_phone_owners(edit self, owners: [Enrollment]) {
  claim every owner in owners { @phone_owners.has(owner) }

  ids = Set.of(owners.map(owner => owner.id))
  @phone_owners = @phone_owners.filter(owner => not ids.has(owner.id)) + owners
}

// Staff who have the case are owed a caller's good news, if nobody has asked for help since.
pub spec fn passed_on_news(was: Case, case: Case, arrival: Arrival) -> Bool {
  was.outcome is not some(:with_staff(_))
    or case.unsent.has(:found_well)
    or may_have_later_request(was, arrival)
}

spec fn may_have_later_request(case: Case, arrival: Arrival) -> Bool {
  case.outcome is some(:with_staff(:help)) and any entry in case.history {
    entry.event is :closed(:with_staff(:help)) and arrival.may_be_older_than(entry.at)
  }
}

// Withdraws good news, now that a page for help names the person. A caller who rang while that
// request was waiting to be read has later news, which stands.
pub fn Case.hold_back_news(edit self, request: Arrival) {
  claim @holds_back_news(request) and only_lost_news(old self, self)
  claim if @has_news_since(request) { @unsent == old @unsent }
  claim if @call is none { @is_call_overtaken == old @is_call_overtaken }

  if @call is not none { @is_call_overtaken = true }
  has_later_news = @history.any(entry => {
    entry.event is :called_in(call) and call.key is :well and request.precedes(entry.at)
  })

  if not has_later_news { @unsent.retain(topic => topic is not :found_well) }
}

pub spec fn Case.holds_back_news(self, request: Arrival) -> Bool {
  (@call is none or @is_call_overtaken)
    and (not @unsent.has(:found_well) or @has_news_since(request))
}

spec fn Case.has_news_since(self, request: Arrival) -> Bool {
  any entry in @history {
    request.was_waiting_at(entry.at) and entry.event is :called_in(call) and call.key is :well
  }
}

pub spec fn only_lost_news(was: Case, case: Case) -> Bool {
  case.number == was.number
    and case.person == was.person
    and case.schedule == was.schedule
    and case.outcome == was.outcome
    and case.call == was.call
    and case.history == was.history
    and case.phone_owners == was.phone_owners
    and (case.unsent == was.unsent
      or case.unsent == was.unsent.filter(topic => topic is not :found_well))
}

// True if the search is over, and the call on the line hasn't reached anyone. Someone who has
// answered isn't cut off, since they may be about to ask for help.
pub fn Case.has_needless_call(self) -> Bool {
  @outcome is some(:confirmed | :excused(_))
    and @call is some(call)
    and not call.signals.has(:human)
}

// Hands the case to staff if it has run out of time, or of people to call.
pub fn Case.review(edit self, now: Moment, policy: Policy) {
  claim if @is_open() { now < @schedule.deadline }

  // The reason given is true, and the case isn't kept from staff once there is one.
  claim if (old @outcome) is none {
    match @outcome {
      some(:with_staff(:out_of_time)) => now >= @schedule.deadline
      some(:with_staff(:nobody_confirmed)) => (old self).has_tried_everyone(now, policy)
      none => not (old self).has_tried_everyone(now, policy)
      else => false
    }
  }

  if now >= @schedule.deadline {
    @hand_to_staff(:out_of_time, now)
  } else if @is_open() and @call is none and @next_call(now, policy) is none {
    @hand_to_staff(:nobody_confirmed, now)
  }
}

// The person and each contact have been called, no call is going on, and no retry is left that
// fits.
pub spec fn Case.has_tried_everyone(self, now: Moment, policy: Policy) -> Bool {
  @call is none
    and @has_called(:person)
    and (every contact in @person.contacts {
      @has_called_contact(contact.phone, policy.country_code)
    })
    and every moment: Moment { moment < now or not @may_try_at(moment, policy) }
}

// ## Outcomes

fn Case.confirm(edit self, now: Moment, is_overtaken: Bool) {
  proved require any entry in @history { is_proof_of_life(entry.event) }

  if @outcome is some(:with_staff(_)) and not is_overtaken { @unsent.push(:found_well) }
  if not @is_open() { return }
  @outcome = :confirmed
  @history.push(CaseEntry { at: now, event: :closed(:confirmed) })
}

// A case that's already closed is left alone.
pub fn Case.excuse(edit self, excuse: Excuse, now: Moment) {
  proved require match excuse {
    :away => @person.is_absent_on(@schedule.day)
    :withdrawn => now < @schedule.deadline
  }

  claim if (old @outcome) is none { @outcome is some(:excused(given)) and given == excuse }

  if not @is_open() { return }
  @outcome = :excused(excuse)
  @history.push(CaseEntry { at: now, event: :closed(:excused(excuse)) })
}

fn Case.ask_for_help(edit self, now: Moment, by: IncomingCall? = none) {
  if by is some(call) {
    @history.push(CaseEntry { at: now, event: :called_in(call) })
  }

  @outcome = :with_staff(:help)
  @history.push(CaseEntry { at: now, event: :closed(:with_staff(:help)) })
  @unsent.retain(topic => topic is not :found_well)
  @unsent.push(:help)
}

// A case that's already closed is left alone.
pub fn Case.hand_to_staff(edit self, reason: Reason, now: Moment) {
  proved require reason is not :help
  claim not @is_open()
  claim if (old @outcome) is none { @outcome is some(:with_staff(given)) and given == reason }

  if not @is_open() { return }
  @outcome = :with_staff(reason)
  @history.push(CaseEntry { at: now, event: :closed(:with_staff(reason)) })
  @unsent.push(:unresolved)
}

// Good news may have got through just as a request for help replaced it.
pub fn Case.mark_paged(edit self, topic: Topic, now: Moment) {
  require @unsent.has(topic) or topic is :found_well

  if @unsent.find(topic) is some(place) { _ = @unsent.remove(place) }
  if not @unsent.has(:help) { @phone_owners.clear() }
  @history.push(CaseEntry { at: now, event: :paged(topic) })
}
