// Matching an incoming call to the case that it's about.
part of desk

// Returns the place of the case that a call is about, unless there's any doubt.
fn Desk.case_for(self, call: IncomingCall, at: Moment, local: Zone, code: CountryCode?) -> Size? {
  claim if result is some(place) { @is_meant(call, at, place, code) }
  claim every place in 0..@cases.size {
    if call.key is :well and @is_meant(call, at, place, code) { result == place }
  }

  ids = @people_meant(call, code)
  prove every place, case in @cases {
    if @is_meant(call, at, place, code) { ids.has(case.person.id) }
  }

  [id] = ids else return none
  place = try @cases.find_last_where(case => case.person.id == id)
  case = @cases[place]
  if at < case.schedule.hours.from { return none }
  if call.key is :well and not is_from_own_or_contact(call, case.person, code) { return none }

  // Good news may follow yesterday's case, but a new trouble is no part of it.
  if call.key is :help and not case.is_open() and case.schedule.day != date_at(at, local) {
    return none
  }

  place
}

// A contact's number stands for everyone whose search has rung it, even one that has ended well,
// since the contact may not know that.
fn Desk.people_meant(self, call: IncomingCall, code: CountryCode?) -> List<Text> {
  claim every id: Text { result.has(id) == @may_mean(call, id, code) }
  claim if result.size > 1 { result[0] != result[1] }

  if call.person is some(id) { return [id] }
  from = call.from else return []
  owners = @members.filter_map((id, member) => {
    if call.is_from(member.person.phone, code) { copy id } else { none }
  })

  if not owners.is_empty() { return owners }

  var sought = Set<Text>()
  for place, case in @cases {
    invariant every id: Text {
      sought.has(id) == is_sought_through(from, id, @cases[..place], code)
    }

    _ = sought.swap_remove(case.person.id)  // Only someone's latest case counts.
    if case.has_rung_contact(from, code) { sought.add(case.person.id) }
  }

  sought.keys()
}

fn may_concern(call: IncomingCall, person: Enrollment, code: CountryCode?) -> Bool {
  call.person == person.id or is_from_own_or_contact(call, person, code)
}

fn is_from_own_or_contact(call: IncomingCall, person: Enrollment, code: CountryCode?) -> Bool {
  call.from is some(number) and person.has_number(number, code)
}

// A call is about the latest case of the one person that it may mean, if that search had begun.
// Good news also has to come from their own phone or a contact's.
spec fn Desk.is_meant(
  self,
  call: IncomingCall,
  at: Moment,
  place: Int,
  code: CountryCode?,
) -> Bool {
  is_latest(@cases, place)
    and @cases[place].schedule.hours.from <= at
    and (call.key is :help or @cases[place].person.trusts(call.from, code))
    and every id: Text { @may_mean(call, id, code) == (id == @cases[place].person.id) }
}

spec fn Desk.may_mean(self, call: IncomingCall, id: Text, code: CountryCode?) -> Bool {
  if call.person is some(given) { return id == given }
  from = call.from else return false
  if any _, member in @members { same_in_full(from, member.person.phone, code) } {
    return @members.get(id) is some(owner) and same_in_full(from, owner.person.phone, code)
  }

  is_sought_through(from, id, @cases, code)
}

spec fn is_sought_through(phone: Str, id: Text, all: [Case], code: CountryCode?) -> Bool {
  all.last_where(case => case.person.id == id) is some(latest)
    and latest.has_rung_contact(phone, code)
}

spec fn is_latest(all: [Case], place: Int) -> Bool {
  0 <= place < all.size
    and every later in place + 1..all.size { all[later].person.id != all[place].person.id }
}
