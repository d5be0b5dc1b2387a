import bytes
import ../samples { ada, at, neighbor, read_late, withdraw }
import ../wording

type Turn =
  | wait(minutes: u8)
  | day_passes
  | asks_for_help(Caller, is_read_late: Bool)
  | says_well(Who)
  | acts(which: u8, closes: Bool, is_read_late: Bool)
  | late_message_is_read(which: u8)
  | withdraws(Who)
  | drains_and_restarts
  | pager_works

type Errand = help(IncomingCall) | action(Action)

// When a follow-up's latest request, take and close were sent, and when staff last heard of it.
data Times {
  asked: Moment,
  is_help: Bool,
  took: Moment = Moment.epoch(),
  closed: Moment = Moment.epoch(),
  told: Moment? = none,
}

fn Times.standing(self, now: Moment) -> follow_ups.Standing {
  if @closed > @asked {
    :closed
  } else if @took > @asked and now < @took + 1h {
    :taken
  } else {
    :waiting
  }
}

fn Desk.read_message(edit self, errand: Errand, arrival: Arrival, edit model: Map<Int, Times>) {
  at = arrival.sent_at
  match errand {
    :help(call) => {
      has_case = @take_incoming(call, arrival, utc())
      entry = CaseEntry { at, event: :called_in(call) }
      number = if has_case {
        @cases.first_where(case => case.history.has(entry))?.number
      } else {
        @alerts.last()?.number
      }

      edit times =
        model.get_or_insert(number else panic("it's paged"), Times { asked: at, is_help: true })
      times = Times { ..times, asked: max(times.asked, at), is_help: true, told: none }
    }
    :action(action) => {
      if not @take_action(action, arrival) { return }
      edit times = model[action.number]
      if action.deed is :took {
        times.took = max(times.took, at)
      } else {
        times.closed = max(times.closed, at)
      }
    }
  }
}

// The model only goes by when each message was sent, and when staff were last told.
test "whatever order messages are read in, a follow-up stays and is reminded until a later close" (
  turns: List<Turn>,
) {
  // A message that's read at once follows all the others, by its stamp and by the clock.
  prompt_order = each(order.Order.in_turn, :by_clock)
  var desk = desk_with([ada(), neighbor("bo", "200", "23:00")]), now = at("10:59")
  var model = Map<Int, Times>(), unread = List<(Errand, Moment)>(), last_shared = Moment.epoch()
  for turn in turns {
    now += 1s
    at_once = Arrival { ..Arrival(now), order: prompt_order }
    match turn {
      :wait(minutes) => now += 1m * (Int(minutes) % 70)
      :day_passes => now += 24h
      :asks_for_help(caller, is_read_late) => {
        errand = Errand.help(IncomingCall { key: :help, from: caller.number })
        if is_read_late {
          unread.push((errand, now))
        } else {
          desk.read_message(errand, at_once, edit model)
        }
      }
      :says_well(who) =>
        _ = desk.receive(IncomingCall { key: :well, from: "101", person: who.name }, now)
      :acts(which, closes, is_read_late) => if not desk.follow_ups.all.is_empty() {
        number = desk.follow_ups.all.keys()[Int(which) % desk.follow_ups.all.size]
        deed: follow_ups.Deed = if closes { :closed("well") } else { :took }
        errand = Errand.action(Action {
          number,
          by: "s",
          deed,
          requests_seen: desk.follow_ups.all[number].requests,
        })

        if is_read_late {
          unread.push((errand, now))
        } else {
          desk.read_message(errand, at_once, edit model)
        }
      }
      :late_message_is_read(which) => if not unread.is_empty() {
        (errand, when) = unread.remove(Int(which) % unread.size)
        desk.read_message(errand, read_late(when, now), edit model)
      }
      :withdraws(who) => _ = desk.take_requests([withdraw(who.name)], now, utc())
      :drains_and_restarts => {
        desk.drain(now)
        desk = bytes.try_decode<Desk>(bytes.encode(desk)) else panic("the state reads back")
        desk.open_missing_follow_ups()
      }
      :pager_works => {
        for reminder in desk.reminders() {
          listing = desk.listing(reminder)
          if reminder is :shared { last_shared = now }
          for number in listing.numbers { model[number].told = now }
          desk.mark_reminded(reminder, listing, now)
        }

        for page in desk.pages() {
          if page.topic is :help | :unresolved { model[page.number].told = now }
          desk.mark_paged(page, now)
        }
      }
    }

    desk.review(now, utc())
    for page in desk.pages() {
      if page.topic is :unresolved and not model.has(page.number) {
        model[page.number] = Times { asked: now, is_help: false }
      }
    }

    desk.check_follow_ups(model, last_shared, now)
  }
}

fn Desk.check_follow_ups(self, model: Map<Int, Times>, last_shared: Moment, now: Moment) {
  expect @has_intact_follow_ups()
  status = wording.status_text(self, now, utc().local).lines()
  for number, times in model {
    standing = times.standing(now)
    entries = status.filter(line => line.starts_with("[") and line.ends_with(", #{number}"))
    days_closed =
      date_at(now, utc().local).day_number() - date_at(times.closed, utc().local).day_number()
    if standing is :closed and days_closed > 1 {
      expect entries.is_empty()
    } else {
      expect entries is [entry] and entry.starts_with("[{standing}] ")
    }

    is_reminded = if times.is_help {
      @reminders().has(:help(number))
    } else {
      @reminders().has(:shared) and @listing(:shared).numbers.has(number)
    }

    // Staff are owed either the page or a reminder, or have heard of it within five minutes.
    may_go = standing is :waiting and (times.is_help or last_shared + 5m <= now)
    is_late = times.told is some(told) and told + 5m <= now
    has_run_out = times.took > times.asked
    if times.told is none {
      expect @pages().any(page => page.number == number and page.topic is not :found_well)
    }

    if may_go
        and (is_late or (has_run_out and times.told is some(told) and told < times.took + 1h)) {
      expect is_reminded
    }

    if is_reminded { expect may_go and (is_late or has_run_out) }
  }
}
