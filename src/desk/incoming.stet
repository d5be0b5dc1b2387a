// What an incoming call does to the desk.
part of desk

// Applies a call as of when it came. Returns false if it fits no case.
pub fn Desk.take_incoming(edit self, call: IncomingCall, arrival: Arrival, agency: Agency) -> Bool {
  spec entry = CaseEntry { at: arrival.at(), event: :called_in(call) }

  // Whoever asks for help, staff are owed a page that has this call in it.
  claim if call.key is :help {
    (any alert in @alerts {
      alert.at == entry.at and alert.subject is :help(asked, _) and asked == call
    }) or any case in @cases { case.unsent.has(:help) and case.history.has(entry) }
  }

  claim if result {
    any case in @cases { case.history.has(entry) }
  }

  claim Desk.apply_incoming(call: call, arrival: arrival, code: agency.policy.country_code) called
    and Desk.apply_incoming.calls.size == 1

  @open_due_cases(arrival.at(), agency)
  @apply_incoming(call, arrival, agency.local, agency.policy.country_code)
}

fn Desk.apply_incoming(
  edit self,
  call: IncomingCall,
  arrival: Arrival,
  local: Zone,
  code: CountryCode?,
) -> Bool {
  spec chosen = (old self).case_for(call, arrival.at(), local, code)
  claim result == (chosen is not none)
  claim @only_changed_case_meant(old self, call, arrival, code)
  claim @spared_others_for_phone_owner(old self, call, code)
  claim @spared_others_for_contact(old self, call, code)
  claim if call.key is :help { @names_phone_owner(old self, call, chosen, code) }
  claim if call.key is :help and chosen is some(place) {
    @has_help_on_case(place, call, arrival, code)
  }

  claim if call.key is :help and chosen is none { @has_help_in_alert(call, arrival) }

  meant = @case_for(call, arrival.at(), local, code)
  if meant is some(place) {
    is_overtaken =
      @help_asked.get(@cases[place].person.id) is some(asked) and arrival.may_precede(asked)
    @cases[place].take_incoming(call, arrival, is_overtaken, code)
  }

  if call.key is :help {
    named = @name_on_page(call, arrival.at(), meant, code)
    @hold_back_news(named, arrival)
    if meant is some(place) { @follow_ups.ask_for_help(@cases[place], arrival) }
    prove if meant is some(place) {
      every id: Text {
        if is_named(id, @cases[place]) { named.has(id) }
      }
    }
  }

  meant is not none
}

// Puts the people that a request for help may concern on its page, and returns all the ids there.
// That's the page of the case at `meant`, or else a new alert.
fn Desk.name_on_page(
  edit self,
  call: IncomingCall,
  at: Moment,
  meant: Size?,
  code: CountryCode?,
) -> Set<Text> {
  claim if meant is some(place) { @has_phone_owners(@cases[place], call, code) }
  claim if meant is none {
    @alerts.last()?.subject is some(:help(_, listed)) and every _, member in @members {
      if call.is_from(member.person.phone, code) { listed.has(member.person) }
    }
  }

  people = @members.filter_map((_, member) => {
    if may_concern(call, member.person, code) { copy member.person } else { none }
  })

  if meant is some(place) {
    @cases[place].add_phone_owners(people.filter(person => call.may_be_mistyped_by(person, code)))
    return named_for_help(@cases[place])
  }

  var named = Set<Text>.of(people.map(person => person.id))
  if call.person is some(given) { named.add(given) }
  @add_alert(:help(call, may_concern: people), at)
  @follow_ups.open_unmatched(@last_number, call, at, people, code)
  named
}

// ## What's claimed of an incoming call

// Good news counts for the case that's meant. Others only lose good news, and only to help.
spec fn Desk.only_changed_case_meant(
  self,
  earlier: Desk,
  call: IncomingCall,
  arrival: Arrival,
  code: CountryCode?,
) -> Bool {
  @cases.size == earlier.cases.size and every place, was in earlier.cases {
    if not earlier.is_meant(call, arrival.at(), place, code) {
      is_left_alone(was, @cases[place], call)
    } else if call.key is :well {
      is_older =
        earlier.help_asked.get(was.person.id) is some(asked) and arrival.may_be_older_than(asked)
      took_good_news(was, @cases[place], is_older)
        and (is_older or passed_on_news(was, @cases[place], arrival))
    }
  }
}

// Someone who calls from their own phone, and gives no id, never has anyone else marked well.
spec fn Desk.spared_others_for_phone_owner(
  self,
  earlier: Desk,
  call: IncomingCall,
  code: CountryCode?,
) -> Bool {
  @cases.size == earlier.cases.size and every id, member in earlier.members {
    if call.person is none and call.is_from(member.person.phone, code) {
      every place, was in earlier.cases {
        was.person.id == id or @cases[place].outcome == was.outcome
      }
    }
  }
}

// A contact who gives no id may mean anyone that they were rung about, so it goes on nobody else's
// case.
spec fn Desk.spared_others_for_contact(
  self,
  earlier: Desk,
  call: IncomingCall,
  code: CountryCode?,
) -> Bool {
  @cases.size == earlier.cases.size
    and if call.person is none and call.from is some(from) and every _, member in earlier.members {
      not same_in_full(from, member.person.phone, code)
    } {
      every id: Text {
        if earlier.cases.last_where(case => case.person.id == id) is some(latest)
            and latest.has_called_contact(from, code) {
          every place, was in earlier.cases {
            was.person.id == id or is_left_alone(was, @cases[place], call)
          }
        }
      }
    }
}

// A request for help from someone's own phone never goes to staff without their name.
spec fn Desk.names_phone_owner(
  self,
  earlier: Desk,
  call: IncomingCall,
  chosen: Size?,
  code: CountryCode?,
) -> Bool {
  every id, member in earlier.members {
    if call.is_from(member.person.phone, code) {
      if chosen is some(place) {
        place < @cases.size and is_named(id, @cases[place])
      } else {
        @alerts.last()?.subject is some(:help(_, listed)) and listed.has(member.person)
      }
    }
  }
}

// The case is owed a page, which also names everyone else at the caller's number, and older good
// news of them all is held back. Only a take or a close that came later can cover its follow-up.
spec fn Desk.has_help_on_case(
  self,
  place: Size,
  call: IncomingCall,
  request: Arrival,
  code: CountryCode?,
) -> Bool {
  case = @cases.get(place) else return false
  case.unsent.has(:help)
    and case.history.has(CaseEntry { at: request.at(), event: :called_in(call) })
    and @has_phone_owners(case, call, code)
    and @follow_ups.waits_for_help(case.number, request)
    and every id: Text {
      if is_named(id, case) { @holds_back_news(id, request) }
    }
}

// The newest alert has a follow-up, and older good news is held back for everyone whom it names.
spec fn Desk.has_help_in_alert(self, call: IncomingCall, request: Arrival) -> Bool {
  alert = @alerts.last() else return false
  @follow_ups.all.has(alert.number) and alert.subject is :help(_, listed) and every id: Text {
    if call.person == id or any person in listed { person.id == id } {
      @holds_back_news(id, request)
    }
  }
}

spec fn is_left_alone(was: Case, case: Case, call: IncomingCall) -> Bool {
  identical(case, was) or (call.key is :help and only_lost_news(was, case))
}

spec fn Desk.has_phone_owners(self, case: Case, call: IncomingCall, code: CountryCode?) -> Bool {
  given = call.person else return true
  every id, member in @members {
    if call.is_from(member.person.phone, code) and id != given {
      case.phone_owners.has(member.person)
    }
  }
}
