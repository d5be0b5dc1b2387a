import bytes
import ./cases { Outcome }
import ./requests { Absence, Away, Withdrawal }
import ./samples { ada, at, march, neighbor }
import ./wording

fn utc(lines: Lines = 2) -> Agency { Agency { local: Zone.new_utc(), lines } }

fn desk_with(people: [Enrollment], now: Moment = at("09:00")) -> Desk {
  var desk = Desk.new()
  _ = desk.take_requests(people.map(person => Request.enroll(person)), at("00:00"), utc())
  desk.review(now, utc())
  desk
}

fn Desk.ask(edit self, request: Request, now: Moment) {
  expect @take_requests([request], now, utc()).is_empty()
  @review(now, utc())
}

fn Desk.outcomes(self) -> List<Outcome?> { @cases.map(case => case.outcome) }

fn away(from: Int, to: Int) -> Request {
  :away(Away { id: "ada", dates: Absence { from: march(from), to: march(to) } })
}

type Hour = Int where 1 <= it <= 60

// ## Sharing the lines

fn Desk.fill_lines(edit self, now: Moment, lines: Lines = 2) -> Text {
  var started = List<Text>()
  @review(now, utc(lines))
  while @start_call(now, utc(lines)) is some(call) {
    started.push("{call.line} {call.callee.name}")
  }

  started.join(", ")
}

// ## Incoming calls

fn Desk.ring_in(edit self, key: calls.Key, from: Str, now: Moment) -> Bool {
  @take_incoming(IncomingCall { key, from }, now, utc())
}

// ## Whole days

type Who = ada | bo | eve
type Answer = rings_out | machine | machine_beeps | picks_up | presses_1 | presses_9

type Step =
  | minutes_pass(u8)
  | call_ends(is_first: Bool, Answer)
  | calls_in(Who, calls.Key)
  | goes_away(Who)
  | crash
  | pages_get_through

table signals_of(answer: Answer) -> List<Signal> {
  :rings_out     => [:no_answer]
  :machine       => [:machine]
  :machine_beeps => [:human, :well_key, :machine]
  :picks_up      => [:human]
  :presses_1     => [:human, :well_key]
  :presses_9     => [:human, :help_key]
}

// What an onlooker at the phones and the pager has seen, by person. It knows nothing of cases.
type Seen {
  said_well: Set<Text> = Set(),
  asked_for_help: Set<Text> = Set(),
  away: Set<Text> = Set(),
  pages: Set<(Text, Topic)> = Set(),
}

fn Desk.answer(edit self, call: Call, answer: Answer, now: Moment, edit seen: Seen) {
  id = copy @cases[@place_on(call.line)].person.id
  for signal in signals_of(answer) { @hear(call.line, signal, now) }
  @end_call(call.line, :finished, now)
  if answer is :presses_1 { seen.said_well.add(id) }
  if answer is :presses_9 { seen.asked_for_help.add(id) }
}

fn Desk.deliver_pages(edit self, now: Moment, edit seen: Seen) {
  for page in @pages() {
    if @cases.first_where(case => case.number == page.number) is some(case) {
      seen.pages.add((case.person.id, page.topic))
    }

    @mark_paged(page, now)
  }
}

test "however a day goes, everyone ends it confirmed, excused or with staff" (steps: List<Step>) {
  people = [
    Enrollment { ..ada(), routines: [samples.routine("09:05", "09:30")] },
    neighbor("bo", "200", "09:15"),
    neighbor("eve", "300", "11:00"),
  ]

  var desk = desk_with(people), now = at("09:00"), seen = Seen {}
  for step in steps {
    while desk.start_call(now, utc()) is some(call) {
      if call.callee.phone == "100" { expect now < at("09:05") or now >= at("09:30") }
    }

    busy = desk.calls()
    expect busy.size <= 2 and Set.of(busy.map(call => call.callee.phone)).size == busy.size
    match step {
      // The day never ends, so that each person has one case.
      :minutes_pass(minutes) => now = min(now + 1m * (Int(minutes) % 20), at("23:00"))
      :call_ends(is_first, answer) => if not busy.is_empty() {
        desk.answer(busy[if is_first { 0 } else { busy.size - 1 }], answer, now, edit seen)
      }
      :calls_in(who, key) => {
        expect desk.ring_in(key, people[Int(who)].phone, now)
        if key is :well { seen.said_well.add(who.name) } else { seen.asked_for_help.add(who.name) }
      }
      :goes_away(who) => {
        desk.ask(:away(Away { id: who.name, dates: Absence { from: march(1), to: march(1) } }), now)
        seen.away.add(who.name)
      }
      :crash => {
        desk = bytes.try_decode<Desk>(bytes.encode(desk)) else panic("the state reads back")
        for call in busy { desk.end_call(call.line, :lost, now) }
      }
      :pages_get_through => desk.deliver_pages(now, edit seen)
    }

    desk.review(now, utc())
  }

  desk.drain(now)
  for call in desk.calls() { desk.answer(call, :rings_out, now, edit seen) }
  desk.drain(now)
  desk.deliver_pages(now, edit seen)

  expect desk.cases.size == 3
  for case in desk.cases {
    id = case.person.id
    expect seen.pages.has((id, :help)) == seen.asked_for_help.has(id)
    expect match case.outcome {
      some(:confirmed) => seen.said_well.has(id)
      some(:excused(_)) => seen.away.has(id)
      some(:with_staff(_)) => seen.pages.has((id, :help)) or seen.pages.has((id, :unresolved))
      none => false
    }
  }
}

// ## Pages in the right order

table Caller | number: Str {
  ada        | "100"
  bo_or_eve  | "200"
  contact    | "101"
  stranger   | "999"
}

// ## Following up

type Turn =
  | wait(minutes: u8)
  | day_passes
  | asks_for_help(Caller, is_read_late: Bool)
  | says_well(Who)
  | acts(which: u8, closes: Bool, is_read_late: Bool)
  | late_message_is_read(which: u8)
  | withdraws(Who)
  | drains_and_restarts
  | pager_works

type Sent = help(IncomingCall) | action(Action)

// When a follow-up's latest request, take and close were sent, and when staff last heard of it.
data Times {
  asked: Moment,
  is_help: Bool,
  took: Moment = Moment.epoch(),
  closed: Moment = Moment.epoch(),
  told: Moment? = none,
}

fn Times.standing(self, now: Moment) -> follow_ups.Standing {
  if @closed > @asked {
    :closed
  } else if @took > @asked and now < @took + 1h {
    :taken
  } else {
    :waiting
  }
}

fn Desk.read_message(edit self, sent: Sent, at: Moment, now: Moment, edit model: Map<Int, Times>) {
  match sent {
    :help(call) => {
      has_case = @take_incoming(call, at, utc(), now - at)
      entry = cases.CaseEntry { at, event: :called_in(call) }
      number = if has_case {
        @cases.first_where(case => case.history.has(entry))?.number
      } else {
        @alerts.last()?.number
      }

      edit times =
        model.get_or_insert(number else panic("it's paged"), Times { asked: at, is_help: true })
      times = Times { ..times, asked: max(times.asked, at), is_help: true, told: none }
    }
    :action(action) => {
      if not @take_action(action, at, now) { return }
      edit times = model[action.number]
      if action.deed is :took {
        times.took = max(times.took, at)
      } else {
        times.closed = max(times.closed, at)
      }
    }
  }
}

// The model goes by the ticket's words, and by when each message was sent.
test "whatever order messages are read in, a follow-up stays and is reminded until a later close" (
  turns: List<Turn>,
) {
  var desk = desk_with([ada(), neighbor("bo", "200", "23:00")]), now = at("10:59")
  var model = Map<Int, Times>(), unread = List<(Sent, Moment)>(), last_shared = Moment.epoch()
  for turn in turns {
    now += 1s
    match turn {
      :wait(minutes) => now += 1m * (Int(minutes) % 70)
      :day_passes => now += 24h
      :asks_for_help(caller, is_read_late) => {
        sent = Sent.help(IncomingCall { key: :help, from: caller.number })
        if is_read_late {
          unread.push((sent, now))
        } else {
          desk.read_message(sent, now, now, edit model)
        }
      }
      :says_well(who) => _ =
        desk.take_incoming(IncomingCall { key: :well, from: "101", person: who.name }, now, utc())
      :acts(which, closes, is_read_late) => if not desk.follow_ups.all.is_empty() {
        number = desk.follow_ups.all.keys()[Int(which) % desk.follow_ups.all.size]
        deed: follow_ups.Deed = if closes { :closed("well") } else { :took }
        sent = Sent.action(Action {
          number,
          by: "s",
          deed,
          requests_seen: desk.follow_ups.all[number].requests,
        })

        if is_read_late {
          unread.push((sent, now))
        } else {
          desk.read_message(sent, now, now, edit model)
        }
      }
      :late_message_is_read(which) => if not unread.is_empty() {
        (sent, when) = unread.remove(Int(which) % unread.size)
        desk.read_message(sent, when, now, edit model)
      }
      :withdraws(who) =>
        _ = desk.take_requests([:withdraw(Withdrawal { id: who.name })], now, utc())
      :drains_and_restarts => {
        desk.drain(now)
        desk = bytes.try_decode<Desk>(bytes.encode(desk)) else panic("the state reads back")
        desk.open_missing_follow_ups()
      }
      :pager_works => {
        for reminder in desk.reminders() {
          listed: List<Int> = if reminder == shared_reminder {
            desk.follow_ups.overdue_others()
          } else {
            [reminder.number]
          }

          if reminder == shared_reminder { last_shared = now }
          for number in listed { model[number].told = now }
          desk.mark_reminded(reminder, listed, now)
        }

        for page in desk.pages() {
          if page.topic is :help | :unresolved { model[page.number].told = now }
          desk.mark_paged(page, now)
        }
      }
    }

    desk.review(now, utc())
    for page in desk.pages() {
      if page.topic is :unresolved and not model.has(page.number) {
        model[page.number] = Times { asked: now, is_help: false }
      }
    }

    desk.check_follow_ups(model, last_shared, now)
  }
}

fn Desk.check_follow_ups(self, model: Map<Int, Times>, last_shared: Moment, now: Moment) {
  expect @has_intact_follow_ups()
  status = wording.status_text(self, now, utc().local).lines()
  for number, times in model {
    standing = times.standing(now)
    entries = status.filter(line => line.starts_with("[") and line.ends_with(", #{number}"))
    days_closed =
      date_at(now, utc().local).day_number() - date_at(times.closed, utc().local).day_number()
    if standing is :closed and days_closed > 1 {
      expect entries.is_empty()
    } else {
      expect entries is [entry] and entry.starts_with("[{standing}] ")
    }

    is_reminded = if times.is_help {
      @reminders().has(Page { number, topic: :help })
    } else {
      @reminders().has(shared_reminder) and @follow_ups.overdue_others().has(number)
    }

    // Staff are owed either the page or a reminder, or have heard of it within five minutes.
    may_go = standing is :waiting and (times.is_help or last_shared + 5m <= now)
    is_late = times.told is some(told) and told + 5m <= now
    has_run_out = times.took > times.asked
    if times.told is none {
      expect @pages().any(page => page.number == number and page.topic is not :found_well)
    }

    if may_go
        and (is_late or (has_run_out and times.told is some(told) and told < times.took + 1h)) {
      expect is_reminded
    }

    if is_reminded { expect may_go and (is_late or has_run_out) }
  }
}
