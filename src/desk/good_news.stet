// Holding back good news that a request for help has overtaken.
part of desk

fn Desk.hold_back_news(edit self, named: Set<Text>, request: Arrival) {
  claim every id in named { @holds_back_news(id, request) }
  claim every _, follow_up in @follow_ups.all {
    if follow_up.person_id() is some(id) and named.has(id) { not follow_up.has_good_news }
  }

  // Nobody else's good news is held back, and no outcome changes.
  claim every id: Text {
    named.has(id) or @help_asked.get(id) == (old @help_asked).get(id)
  }

  claim @cases.size == (old @cases).size
  claim every place, was in old @cases {
    only_lost_news(was, @cases[place])
      and (named.has(was.person.id) or identical(@cases[place], was))
  }

  for id in named {
    @help_asked[id] = max(request.at(), @help_asked.get(id) else request.at())
  }

  for count, edit case in @cases {
    invariant every place, was in old @cases {
      if place < count and named.has(was.person.id) {
        only_lost_news(was, @cases[place]) and @cases[place].holds_back_news(request)
      } else {
        identical(@cases[place], was)
      }
    }

    if named.has(case.person.id) { case.hold_back_news(request) }
  }

  @follow_ups.hold_back_news(named)
}

// No good news of this person from before `request` is owed, or can come from a call or the inbox.
spec fn Desk.holds_back_news(self, id: Text, request: Arrival) -> Bool {
  @help_asked.get(id) is some(asked)
    and asked >= request.at()
    and every case in @cases { case.person.id != id or case.holds_back_news(request) }
}

fn named_for_help(case: Case) -> Set<Text> {
  claim every id: Text { result.has(id) == is_named(id, case) }

  var named = Set<Text>.of(case.phone_owners.map(owner => owner.id))
  named.add(case.person.id)
  named
}

spec fn is_named(id: Text, case: Case) -> Bool {
  case.person.id == id or any owner in case.phone_owners { owner.id == id }
}

// A request is kept while good news from before it could still go on a case, unless a wrong clock
// has dated it after today.
fn Desk.forget_old_help(edit self, today: Date, local: Zone) {
  claim every id, asked in old @help_asked {
    @help_asked.get(id) == asked
      or today < local.to_local(asked).date
      or every case in @cases { asked <= case.schedule.hours.from }
  }

  @help_asked.retain((_, asked) => {
    day = date_at(asked, local)
    day == today or (day < today and @cases.any(case => case.schedule.hours.from < asked))
  })
}
