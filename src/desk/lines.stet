// Sharing the lines: which call starts next, what's heard on it, and when to look again.
part of desk

// Puts the most pressing call on a free line. Returns none if there's no line or no call to make.
pub fn Desk.start_call(edit self, now: Moment, agency: Agency) -> Call? {
  // The line was free, and the number wasn't being rung on another, however that spells it.
  claim if result is some(started) {
    1 <= started.line <= agency.lines and every case in old @cases {
      if case.call is some(call) {
        call.line != started.line
          and not same_in_full(call.callee.phone, started.callee.phone, agency.policy.country_code)
      }
    }
  }

  // The call is an open case's next, and is due. It's noted there, and nothing else changes.
  claim @cases.size == (old @cases).size
  claim every place, was in old @cases {
    identical(@cases[place], was)
      or (was.is_open()
        and was.call is none
        and result is some(started)
        and @cases[place].call == started
        and was.next_call(now, agency.policy) is some(next)
        and next.callee == started.callee
        and next.not_before <= now)
  }

  // Nobody is phoned at a time, or more often, than the rules allow.
  claim if result is some(started) and started.callee.role is :person {
    every place, was in old @cases {
      if @cases[place].call == started { was.may_try_at(now, agency.policy) }
    }
  }

  claim if result is some(started) {
    any case in @cases { case.call == started }
  }

  // No line stays idle while a case could call, and none with less time left is passed over.
  claim every rival in old @cases {
    if could_call(rival, old @cases, now, agency.policy) {
      match result {
        some(started) => every case in @cases {
          if case.call == started { case.schedule.deadline <= rival.schedule.deadline }
        }
        none => are_all_busy(agency.lines, @cases)
      }
    }
  }

  busy = @calls()
  line = try free_line(busy, agency.lines)
  (place, callee) = try most_pressing(@cases, busy, now, agency.policy)
  @cases[place].start_call(line, callee, now)
  @cases[place].call
}

spec fn could_call(case: Case, all: [Case], now: Moment, policy: Policy) -> Bool {
  case.outcome is none
    and case.call is none
    and case.next_call(now, policy) is some(next)
    and next.not_before <= now
    and not any other in all {
      other.call is some(call)
        and same_in_full(call.callee.phone, next.callee.phone, policy.country_code)
    }
}

spec fn are_all_busy(lines: Lines, all: [Case]) -> Bool {
  every line in 1..=lines {
    any case in all { case.call?.line == line }
  }
}

// Returns the calls that are on the lines.
pub fn Desk.calls(self) -> List<Call> {
  claim every case in @cases {
    if case.call is some(call) { result.has(call) }
  }

  claim every call in result {
    any case in @cases { case.call == call }
  }

  @cases.filter_map(case => case.call)
}

fn free_line(busy: [Call], lines: Lines) -> Int? {
  claim if result is none {
    every line in 1..=lines {
      any call in busy { call.line == line }
    }
  }

  for line in 1..=lines {
    if not busy.any(call => call.line == line) { return line }
  }

  none
}

// Returns the place of the case that has the least time left, of those that could make a call now,
// and whom it would call. First calls, retries and calls to contacts all compete on equal terms.
fn most_pressing(all: [Case], busy: [Call], now: Moment, policy: Policy) -> (Size, Callee)? {
  claim if result is some((place, callee)) {
    place < all.size and ready_callee(all[place], busy, now, policy) == callee
  }

  claim every case in all {
    if ready_callee(case, busy, now, policy) is not none {
      result is some((place, _)) and all[place].schedule.deadline <= case.schedule.deadline
    }
  }

  var best: (Size, Callee)? = none
  for place, case in all {
    if best is some((rival, _)) and all[rival].schedule.deadline <= case.schedule.deadline {
      continue
    }

    if ready_callee(case, busy, now, policy) is some(callee) { best = (place, callee) }
  }

  best
}

// A relative may be the contact for several people, and can only take one call at a time.
fn ready_callee(case: Case, busy: [Call], now: Moment, policy: Policy) -> Callee? {
  if not case.is_open() or case.call is not none { return none }
  next = try case.next_call(now, policy)
  if next.not_before > now { return none }
  if busy.any(call => is_same_number(call.callee.phone, next.callee.phone, policy.country_code)) {
    return none
  }

  next.callee
}

pub fn Desk.hear(edit self, line: Int, signal: Signal, now: Moment) {
  // It reaches the case that's on that line. Others only lose good news, and only to a 9.
  claim @cases.size == (old @cases).size
  claim every place, was in old @cases {
    if was.call?.line == line {
      @cases[place].call is some(call) and call.line == line and call.signals.has(signal)
    } else {
      identical(@cases[place], was) or (signal is :help_key and only_lost_news(was, @cases[place]))
    }
  }

  spec at_once = Arrival { sent_at: now, read_at: now, order: :in_turn }

  // A 9 holds back older good news on all the cases of those whom its page names.
  claim every was in old @cases {
    if signal is :help_key
        and was.call is some(call)
        and call.line == line
        and not call.signals.has(:help_key) {
      every id: Text {
        if is_named(id, was) { @holds_back_news(id, at_once) }
      }
    }
  }

  // It also leaves the case's follow-up waiting, whatever staff had done.
  claim every was in old @cases {
    if signal is :help_key
        and was.call is some(call)
        and call.line == line
        and not call.signals.has(:help_key) {
      @follow_ups.waits_for_help(was.number, at_once)
    }
  }

  // Nothing else is taken to have been heard, and nothing is forgotten.
  claim every place, was in old @cases {
    if was.call is some(earlier) and @cases[place].call is some(call) {
      every other: Signal {
        other == signal or call.signals.has(other) == earlier.signals.has(other)
      }
    }
  }

  place = @place_on(line)
  is_repeat = @cases[place].call is some(call) and call.signals.has(signal)
  @cases[place].hear(signal, now)
  if signal is :help_key and not is_repeat {
    request = Arrival(now)
    @hold_back_news(named_for_help(@cases[place]), request)
    @follow_ups.ask_for_help(@cases[place], request)
  }
}

pub fn Desk.end_call(edit self, line: Int, ending: Ending, now: Moment, code: CountryCode? = none) {
  // A person's 1 on a finished call confirms the case that it was for, if that still has the
  // number. No other case changes.
  claim @cases.size == (old @cases).size
  claim every place, was in old @cases {
    if was.call is some(call) and call.line == line {
      @cases[place].call is none
        and if not was.person.trusts(call.callee.phone, code) {
          @cases[place].outcome == was.outcome and @cases[place].unsent == was.unsent
        } else if is_persons_one(call) and ending is :finished {
          took_good_news(was, @cases[place], was.is_call_overtaken)
        }
    } else {
      identical(@cases[place], was)
    }
  }

  // A call that was cut short marks nobody well, and brings staff no news.
  claim if ending is not :finished {
    every place, was in old @cases {
      @cases[place].outcome == was.outcome and @cases[place].unsent == was.unsent
    }
  }

  // The case is told truly how and when it ended.
  claim before Case.end_call(_, how, when, given) {
    how == ending and when == now and given == code
  }

  @cases[@place_on(line)].end_call(ending, now, code)
}

fn Desk.place_on(self, line: Int) -> Size {
  @cases.find_where(case => case.call?.line == line) else panic("the line has a call")
}

// Returns the next time that a case opens, runs out or may make a call, or a reminder comes due, or
// else `latest`.
pub fn Desk.next_event(self, now: Moment, latest: Moment, agency: Agency) -> Moment {
  // A worker that sleeps until then never leaves a line idle while a call could be made on it.
  claim every moment: Moment {
    every case in @cases {
      if now <= moment < result and could_call(case, @cases, moment, agency.policy) {
        are_all_busy(agency.lines, @cases)
      }
    }
  }

  // Nor does it sleep through the start of someone's hours, or a deadline.
  claim every _, member in @members { result <= member.next_due(agency.local) }
  claim every case in @cases {
    if case.is_open() { result <= case.schedule.deadline }
  }

  claim @follow_ups.can_rest_until(result, agency.timing)

  // It does get to sleep, unless there's something to do.
  claim result > now or latest <= now or @has_work(now, agency)

  busy = @calls()
  has_free_line = free_line(busy, agency.lines) is not none
  prove has_free_line == not are_all_busy(agency.lines, @cases)
  var soonest = @follow_ups.next_event(latest, agency.timing)
  for _, member in @members { soonest = min(soonest, member.next_due(agency.local)) }
  for case in @cases {
    if not case.is_open() { continue }
    chance = next_chance(case, busy, has_free_line, now, agency.policy)
    prove every moment: Moment {
      if has_free_line and now <= moment < chance {
        not could_call(case, @cases, moment, agency.policy)
      }
    }

    soonest = min(soonest, min(chance, case.schedule.deadline))
  }

  soonest
}

spec fn Desk.has_work(self, now: Moment, agency: Agency) -> Bool {
  @follow_ups.has_work(now, agency.timing)
    or (any _, member in @members { member.next_due(agency.local) <= now })
    or (any case in @cases { case.is_open() and case.schedule.deadline <= now })
    or (not are_all_busy(agency.lines, @cases)
      and any case in @cases { could_call(case, @cases, now, agency.policy) })
}

// Returns when to look at an open case again, if no call ends before then.
fn next_chance(
  case: Case,
  busy: [Call],
  has_free_line: Bool,
  now: Moment,
  policy: Policy,
) -> Moment {
  claim every moment: Moment {
    if has_free_line and now <= moment < result { ready_callee(case, busy, moment, policy) is none }
  }

  claim result > now
    or result == case.schedule.deadline
    or (has_free_line and ready_callee(case, busy, now, policy) is not none)

  if case.call is not none { return case.schedule.deadline }
  next = case.next_call(now, policy) else return case.schedule.deadline
  if next.not_before > now { return next.not_before }
  if not has_free_line { return case.schedule.deadline }

  // The call has come due since the lines were filled, or else its number is being rung.
  if ready_callee(case, busy, now, policy) is none { case.schedule.next_cutoff(now) } else { now }
}
