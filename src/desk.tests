import bytes
import ./cases { Outcome }
import ./requests { Absence, Away, Withdrawal }
import ./samples { ada, at, march, neighbor }
import ./wording

fn utc(lines: Lines = 2) -> Agency { Agency { local: Zone.new_utc(), lines } }

fn desk_with(people: [Enrollment], now: Moment = at("09:00")) -> Desk {
  var desk = Desk.new()
  _ = desk.take_requests(people.map(person => Request.enroll(person)), at("00:00"), utc())
  desk.review(now, utc())
  desk
}

fn Desk.ask(edit self, request: Request, now: Moment) {
  expect @take_requests([request], now, utc()).is_empty()
  @review(now, utc())
}

fn Desk.outcomes(self) -> List<Outcome?> { @cases.map(case => case.outcome) }

fn away(from: Int, to: Int) -> Request {
  :away(Away { id: "ada", dates: Absence { from: march(from), to: march(to) } })
}

type Hour = Int where 1 <= it <= 60

// ## Sharing the lines

fn Desk.fill_lines(edit self, now: Moment, lines: Lines = 2) -> Text {
  var started = List<Text>()
  @review(now, utc(lines))
  while @start_call(now, utc(lines)) is some(call) {
    started.push("{call.line} {call.callee.name}")
  }

  started.join(", ")
}

// ## Incoming calls

fn Desk.ring_in(edit self, key: calls.Key, from: Str, now: Moment) -> Bool {
  @take_incoming(IncomingCall { key, from }, now, utc())
}

test "calling in ends the search, and a call that's still ringing is no longer needed" {
  var desk = desk_with([ada()])
  expect desk.fill_lines(at("09:00")) == "1 Ada"
  has_answered = each(false, true)
  if has_answered { desk.hear(1, :human, at("09:00")) }
  expect desk.ring_in(:well, "100", at("09:00"))
  expect desk.cases[0].has_needless_call() == not has_answered
  desk.end_call(1, :hung_up, at("09:01"))
  expect desk.fill_lines(at("09:30")) == "" and desk.outcomes() == [:confirmed]
}

test "calling in before the hours doesn't count, even if it's read after they've begun" {
  var desk = desk_with([ada()], at(each("08:59", "09:00")))
  expect not desk.ring_in(:well, "100", at("08:59"))
  expect desk.fill_lines(at("09:00")) == "1 Ada"
}

test "calling in counts if no worker was running at the time" {
  var desk = desk_with([ada()], at("08:00"))
  expect desk.ring_in(:well, "100", at("09:30"))
  expect desk.fill_lines(at("15:00")) == "" and desk.outcomes() == [:confirmed]
}

test "a contact can call back about the one person that they were rung for" {
  var desk = desk_with([ada(), neighbor("Bo", "200", "09:01")])
  expect desk.fill_lines(at("09:00"), 1) == "1 Bo" and not desk.ring_in(:well, "101", at("09:00"))
  desk.end_call(1, :finished, at("09:01"))
  expect desk.fill_lines(at("09:01"), 1) == "1 Cy" and desk.ring_in(:well, "101", at("09:01"))
  expect desk.outcomes() == [none, :confirmed]
}

test "a contact who was rung for two people confirms neither, even once one is found well" {
  var desk = desk_with([neighbor("Bo", "200", "09:01"), neighbor("Eve", "300", "09:01")])
  expect desk.fill_lines(at("09:00")) == "1 Bo, 2 Eve"
  for line in [1, 2] { desk.end_call(line, :finished, at("09:01")) }
  expect desk.fill_lines(at("09:01")) == "1 Cy"
  desk.end_call(1, :finished, at("09:02"))
  expect desk.ring_in(:well, "200", at("09:02"))

  // Cy rings back about Bo, and so the call about Eve finds the line busy.
  expect desk.fill_lines(at("09:02")) == "1 Cy"
  desk.hear(1, :busy, at("09:02"))
  if each(true, false) { desk.end_call(1, :finished, at("09:02")) }
  _ = desk.ring_in(:well, "101", at("09:03"))
  expect desk.outcomes() == [:confirmed, none]
}

test "a number that's no longer someone's own doesn't confirm them, even while it's ringing" {
  var desk = desk_with([ada()])
  expect desk.fill_lines(at("09:00")) == "1 Ada"
  desk.ask(:enroll(Enrollment { ..ada(), phone: "200" }), at("09:00"))
  if each(true, false) { desk.end_call(1, :finished, at("09:01")) }
  expect not desk.ring_in(:well, "100", at("09:01")) and desk.outcomes() == [none]
}

test "a contact who has been dropped confirms nobody, even if they were rung" {
  bo = neighbor("Bo", "200", "09:01")
  var desk = desk_with([copy bo])
  expect desk.fill_lines(at("09:00")) == "1 Bo"
  desk.end_call(1, :finished, at("09:01"))
  expect desk.fill_lines(at("09:01")) == "1 Cy"
  desk.ask(:enroll(Enrollment { ..bo, contacts: [] }), at("09:01"))

  call = IncomingCall {
    key: :well,
    from: "101",
    person: if each(true, false) { "Bo" } else { none },
  }

  expect not desk.take_incoming(call, at("09:02"), utc()) and desk.outcomes() == [none]
}

test "a number that two people share confirms neither, unless the caller says who they are" {
  var desk = desk_with([ada(), neighbor("Bo", "100", "10:00")])
  expect not desk.ring_in(:well, "100", at("09:00"))
  expect desk.take_incoming(
    IncomingCall { key: :well, from: "100", person: "Bo" },
    at("09:00"),
    utc(),
  )
  expect desk.outcomes() == [none, :confirmed]
}

test "help outweighs a confirmation, and staff hear of good news that follows" {
  var desk = desk_with([ada()])
  for key in [calls.Key.well, :help, :well] { expect desk.ring_in(key, "100", at("09:10")) }
  expect desk.outcomes() == [:with_staff(:help)]
  expect desk.pages().map(page => page.topic) == [:help, :found_well]
}

test "a contact who confirmed someone can call back to ask for help for them" {
  var desk = desk_with([neighbor("Bo", "200", "09:01")])
  expect desk.fill_lines(at("09:00")) == "1 Bo"
  desk.end_call(1, :finished, at("09:01"))
  expect desk.fill_lines(at("09:01")) == "1 Cy"
  for key in [calls.Key.well, :help] { expect desk.ring_in(key, "101", at("09:02")) }
  expect desk.outcomes() == [:with_staff(:help)]
}

test "good news that's read after a request for help, but came before it, isn't paged" {
  var desk = desk_with([ada()])
  expect desk.ring_in(:help, "100", at("09:11")) and desk.ring_in(:well, "100", at("09:10"))
  expect desk.pages().map(page => page.topic) == [:help]
}

test "help in the night or from a stranger is paged, and changes no case" {
  var desk = desk_with([ada()])
  expect desk.ring_in(:well, "100", at("09:10"))
  expect not desk.ring_in(:help, each("100", "anonymous"), at("03:00", 2))
  expect desk.outcomes() == [:confirmed] and desk.pages() == [Page { number: 2, topic: :help }]
  desk.mark_paged(desk.pages()[0], at("03:00", 2))
  expect desk.pages().is_empty()
}

// ## Paging staff

test "a case that's only kept for its follow-up doesn't put a contact's call in doubt" {
  var desk = desk_with([neighbor("Bo", "200", "09:01")])
  for _ in 0..3 {
    _ = desk.fill_lines(at("09:00:59"))
    desk.end_call(1, :finished, at("09:00:59"))
  }

  desk.ask(:withdraw(Withdrawal { id: "Bo" }), at("12:00"))
  desk.mark_paged(desk.pages()[0], at("12:00"))
  desk.ask(:enroll(neighbor("Eve", "300", "09:01")), at("08:00", 3))
  expect desk.fill_lines(at("09:00", 3)) == "1 Eve"
  desk.end_call(1, :finished, at("09:01", 3))
  expect desk.fill_lines(at("09:01", 3)) == "1 Cy" and desk.ring_in(:well, "101", at("09:01", 3))
  expect desk.outcomes() == [:confirmed]
  expect desk.follow_ups.all[1].subject is :old_case(case) and case.has_called_contact("101", none)
}

// ## Good news and help

fn Desk.owes_good_news(self) -> Bool { @pages().any(page => page.topic is :found_well) }

test "help holds back good news for the owner of the phone, and for those whose contact rang" {
  help = each(
    IncomingCall { key: :help, from: "100", person: "Bo" },
    IncomingCall { key: :help, from: "100", person: "nobody" },
    IncomingCall { key: :help, from: "101" },
  )

  var desk = desk_with([ada(), neighbor("Bo", "200", "10:00")], at("11:00"))
  expect desk.ring_in(:well, "100", at("11:01")) and desk.owes_good_news()
  _ = desk.take_incoming(help, at("11:03"), utc())
  expect not desk.owes_good_news()
  expect desk.ring_in(:well, "100", at("11:02")) and not desk.owes_good_news()
  expect desk.ring_in(:well, "100", at("11:04")) and desk.owes_good_news()
  expect desk.outcomes()[0] == :with_staff(:out_of_time)
}

test "yesterday's good news doesn't follow help in the night, or a 9 on today's call" {
  var desk = desk_with([ada()], at("11:00"))
  expect desk.ring_in(:well, "100", at("11:01")) and desk.owes_good_news()
  if each(true, false) {
    desk.ask(:withdraw(Withdrawal { id: "ada" }), at("12:00"))
    expect not desk.take_incoming(IncomingCall { key: :help, person: "ada" }, at("03:00", 2), utc())
  } else {
    expect desk.fill_lines(at("09:00", 2)) == "1 Ada"
    desk.hear(1, :help_key, at("09:00", 2))
  }

  desk.review(at("09:01", 2), utc())
  _ = desk.ring_in(:well, "100", at("11:02"))
  expect not desk.owes_good_news()
}

test "a 1 on a call that began before help named someone still confirms them, but isn't paged" {
  var desk = desk_with([ada()], at("10:50"))
  is_older = each(true, false)
  if not is_older { expect not desk.ring_in(:help, "101", at("10:50")) }
  expect desk.fill_lines(at("10:58")) == "1 Ada"
  if is_older { expect not desk.ring_in(:help, "101", at("10:58")) }

  is_late = each(true, false)
  end = at(if is_late { "11:00" } else { "10:59" })
  desk.review(end, utc())
  for signal in [Signal.human, :well_key] { desk.hear(1, signal, end) }
  desk.end_call(1, :finished, end)
  expect desk.outcomes()[0] == if is_late { :with_staff(:out_of_time) } else { :confirmed }
  expect desk.owes_good_news() == (is_late and not is_older)
}

// ## Whole days

type Who = ada | bo | eve
type Answer = rings_out | machine | machine_beeps | picks_up | presses_1 | presses_9

type Step =
  | minutes_pass(u8)
  | call_ends(is_first: Bool, Answer)
  | calls_in(Who, calls.Key)
  | goes_away(Who)
  | crash
  | pages_get_through

table signals_of(answer: Answer) -> List<Signal> {
  :rings_out     => [:no_answer]
  :machine       => [:machine]
  :machine_beeps => [:human, :well_key, :machine]
  :picks_up      => [:human]
  :presses_1     => [:human, :well_key]
  :presses_9     => [:human, :help_key]
}

// What an onlooker at the phones and the pager has seen, by person. It knows nothing of cases.
type Seen {
  said_well: Set<Text> = Set(),
  asked_for_help: Set<Text> = Set(),
  away: Set<Text> = Set(),
  pages: Set<(Text, Topic)> = Set(),
}

fn Desk.answer(edit self, call: Call, answer: Answer, now: Moment, edit seen: Seen) {
  id = copy @cases[@place_on(call.line)].person.id
  for signal in signals_of(answer) { @hear(call.line, signal, now) }
  @end_call(call.line, :finished, now)
  if answer is :presses_1 { seen.said_well.add(id) }
  if answer is :presses_9 { seen.asked_for_help.add(id) }
}

fn Desk.deliver_pages(edit self, now: Moment, edit seen: Seen) {
  for page in @pages() {
    if @cases.first_where(case => case.number == page.number) is some(case) {
      seen.pages.add((case.person.id, page.topic))
    }

    @mark_paged(page, now)
  }
}

test "however a day goes, everyone ends it confirmed, excused or with staff" (steps: List<Step>) {
  people = [
    Enrollment { ..ada(), routines: [samples.routine("09:05", "09:30")] },
    neighbor("bo", "200", "09:15"),
    neighbor("eve", "300", "11:00"),
  ]

  var desk = desk_with(people), now = at("09:00"), seen = Seen {}
  for step in steps {
    while desk.start_call(now, utc()) is some(call) {
      if call.callee.phone == "100" { expect now < at("09:05") or now >= at("09:30") }
    }

    busy = desk.calls()
    expect busy.size <= 2 and Set.of(busy.map(call => call.callee.phone)).size == busy.size
    match step {
      // The day never ends, so that each person has one case.
      :minutes_pass(minutes) => now = min(now + 1m * (Int(minutes) % 20), at("23:00"))
      :call_ends(is_first, answer) => if not busy.is_empty() {
        desk.answer(busy[if is_first { 0 } else { busy.size - 1 }], answer, now, edit seen)
      }
      :calls_in(who, key) => {
        expect desk.ring_in(key, people[Int(who)].phone, now)
        if key is :well { seen.said_well.add(who.name) } else { seen.asked_for_help.add(who.name) }
      }
      :goes_away(who) => {
        desk.ask(:away(Away { id: who.name, dates: Absence { from: march(1), to: march(1) } }), now)
        seen.away.add(who.name)
      }
      :crash => {
        desk = bytes.try_decode<Desk>(bytes.encode(desk)) else panic("the state reads back")
        for call in busy { desk.end_call(call.line, :lost, now) }
      }
      :pages_get_through => desk.deliver_pages(now, edit seen)
    }

    desk.review(now, utc())
  }

  desk.drain(now)
  for call in desk.calls() { desk.answer(call, :rings_out, now, edit seen) }
  desk.drain(now)
  desk.deliver_pages(now, edit seen)

  expect desk.cases.size == 3
  for case in desk.cases {
    id = case.person.id
    expect seen.pages.has((id, :help)) == seen.asked_for_help.has(id)
    expect match case.outcome {
      some(:confirmed) => seen.said_well.has(id)
      some(:excused(_)) => seen.away.has(id)
      some(:with_staff(_)) => seen.pages.has((id, :help)) or seen.pages.has((id, :unresolved))
      none => false
    }
  }
}

// ## Pages in the right order

table Caller | number: Str {
  ada        | "100"
  bo_or_eve  | "200"
  contact    | "101"
  stranger   | "999"
}

type Happening =
  | time_passes(u8)
  | says_well(Who, minutes_ago: u8)
  | asks_for_help(Caller, about: Who?)
  | presses_1(is_first: Bool)
  | presses_9(is_first: Bool)
  | enrolls_anew(Who)
  | pages_get_through

fn Desk.texts_of(self, topic: Topic) -> List<Text> {
  @pages()
    .filter(page => page.topic == topic)
    .map(page => wording.page_text(self, page, utc().local))
}

// It goes by what the pages say, and by when each person was last heard to be well.
test "staff are owed a caller's good news, but never any that's older than a page for help" (
  happenings: List<Happening>,
) {
  people = [ada(), neighbor("bo", "200", "10:00"), neighbor("eve", "200", "23:00")]
  var desk = desk_with(people), now = at("10:59:59")
  var heard_well = Map<Text, Moment>(), named = Map<Text, Moment>()
  for happening in happenings {
    _ = desk.fill_lines(now)
    now += 1s
    desk.review(now, utc())
    busy = desk.calls()
    match happening {
      :time_passes(count) => now += 10m * Int(count)
      :says_well(who, minutes_ago) => {
        when = now - 1m * Int(minutes_ago)
        call = IncomingCall { key: :well, from: "101", person: who.name }
        if not desk.take_incoming(call, when, utc()) { continue }
        heard_well[who.name] = max(when, heard_well.get(who.name) else when)
        case = desk.cases.last_where(case => case.person.id == who.name) else panic("it fitted")
        if case.outcome is some(:with_staff(_)) and (named.get(who.name) else when) <= when {
          expect desk.pages().has(Page { number: case.number, topic: :found_well })
        }
      }
      :asks_for_help(caller, about) => {
        person = about.map(who => copy who.name)
        _ = desk.take_incoming(IncomingCall { key: :help, from: caller.number, person }, now, utc())
      }
      :presses_1(is_first) | :presses_9(is_first) => if not busy.is_empty() {
        call = busy[if is_first { 0 } else { busy.size - 1 }]
        answer: Answer = if happening is :presses_1(_) { :presses_1 } else { :presses_9 }
        var seen = Seen {}
        desk.answer(call, answer, now, edit seen)
        for id in seen.said_well {
          heard_well[id] = max(call.started, heard_well.get(id) else call.started)
        }
      }
      :enrolls_anew(who) => {
        desk.ask(:withdraw(Withdrawal { id: who.name }), now)
        desk.ask(:enroll(people[Int(who)]), now)
      }
      :pages_get_through => for page in desk.pages() { desk.mark_paged(page, now) }
    }

    is_request = happening is :asks_for_help(_, _) | :presses_9(_)
    new_help = desk.texts_of(:help).filter(text => text.contains(zone.format("%b %-d %T", now)))
    good_news = desk.texts_of(:found_well)
    for who in Who.all {
      if is_request and new_help.any(text => text.contains("({who})")) { named[who.name] = now }
      if named.get(who.name) is some(asked) and good_news.any(text => text.contains("({who})")) {
        expect heard_well[who.name] >= asked
      }
    }
  }
}

// ## Following up

type Turn =
  | wait(minutes: u8)
  | day_passes
  | asks_for_help(Caller, is_read_late: Bool)
  | says_well(Who)
  | acts(which: u8, closes: Bool, is_read_late: Bool)
  | late_message_is_read(which: u8)
  | withdraws(Who)
  | drains_and_restarts
  | pager_works

type Sent = help(IncomingCall) | action(Action)

// When a follow-up's latest request, take and close were sent, and when staff last heard of it.
data Times {
  asked: Moment,
  is_help: Bool,
  took: Moment = Moment.epoch(),
  closed: Moment = Moment.epoch(),
  told: Moment? = none,
}

fn Times.standing(self, now: Moment) -> follow_ups.Standing {
  if @closed > @asked {
    :closed
  } else if @took > @asked and now < @took + 1h {
    :taken
  } else {
    :waiting
  }
}

fn Desk.read_message(edit self, sent: Sent, at: Moment, now: Moment, edit model: Map<Int, Times>) {
  match sent {
    :help(call) => {
      has_case = @take_incoming(call, at, utc(), now - at)
      entry = cases.CaseEntry { at, event: :called_in(call) }
      number = if has_case {
        @cases.first_where(case => case.history.has(entry))?.number
      } else {
        @alerts.last()?.number
      }

      edit times =
        model.get_or_insert(number else panic("it's paged"), Times { asked: at, is_help: true })
      times = Times { ..times, asked: max(times.asked, at), is_help: true, told: none }
    }
    :action(action) => {
      if not @take_action(action, at, now) { return }
      edit times = model[action.number]
      if action.deed is :took {
        times.took = max(times.took, at)
      } else {
        times.closed = max(times.closed, at)
      }
    }
  }
}

// The model goes by the ticket's words, and by when each message was sent.
test "whatever order messages are read in, a follow-up stays and is reminded until a later close" (
  turns: List<Turn>,
) {
  var desk = desk_with([ada(), neighbor("bo", "200", "23:00")]), now = at("10:59")
  var model = Map<Int, Times>(), unread = List<(Sent, Moment)>(), last_shared = Moment.epoch()
  for turn in turns {
    now += 1s
    match turn {
      :wait(minutes) => now += 1m * (Int(minutes) % 70)
      :day_passes => now += 24h
      :asks_for_help(caller, is_read_late) => {
        sent = Sent.help(IncomingCall { key: :help, from: caller.number })
        if is_read_late {
          unread.push((sent, now))
        } else {
          desk.read_message(sent, now, now, edit model)
        }
      }
      :says_well(who) => _ =
        desk.take_incoming(IncomingCall { key: :well, from: "101", person: who.name }, now, utc())
      :acts(which, closes, is_read_late) => if not desk.follow_ups.all.is_empty() {
        number = desk.follow_ups.all.keys()[Int(which) % desk.follow_ups.all.size]
        deed: follow_ups.Deed = if closes { :closed("well") } else { :took }
        sent = Sent.action(Action {
          number,
          by: "s",
          deed,
          requests_seen: desk.follow_ups.all[number].requests,
        })

        if is_read_late {
          unread.push((sent, now))
        } else {
          desk.read_message(sent, now, now, edit model)
        }
      }
      :late_message_is_read(which) => if not unread.is_empty() {
        (sent, when) = unread.remove(Int(which) % unread.size)
        desk.read_message(sent, when, now, edit model)
      }
      :withdraws(who) =>
        _ = desk.take_requests([:withdraw(Withdrawal { id: who.name })], now, utc())
      :drains_and_restarts => {
        desk.drain(now)
        desk = bytes.try_decode<Desk>(bytes.encode(desk)) else panic("the state reads back")
        desk.open_missing_follow_ups()
      }
      :pager_works => {
        for reminder in desk.reminders() {
          listed: List<Int> = if reminder == shared_reminder {
            desk.follow_ups.overdue_others()
          } else {
            [reminder.number]
          }

          if reminder == shared_reminder { last_shared = now }
          for number in listed { model[number].told = now }
          desk.mark_reminded(reminder, listed, now)
        }

        for page in desk.pages() {
          if page.topic is :help | :unresolved { model[page.number].told = now }
          desk.mark_paged(page, now)
        }
      }
    }

    desk.review(now, utc())
    for page in desk.pages() {
      if page.topic is :unresolved and not model.has(page.number) {
        model[page.number] = Times { asked: now, is_help: false }
      }
    }

    desk.check_follow_ups(model, last_shared, now)
  }
}

fn Desk.check_follow_ups(self, model: Map<Int, Times>, last_shared: Moment, now: Moment) {
  expect @has_intact_follow_ups()
  status = wording.status_text(self, now, utc().local).lines()
  for number, times in model {
    standing = times.standing(now)
    entries = status.filter(line => line.starts_with("[") and line.ends_with(", #{number}"))
    days_closed =
      date_at(now, utc().local).day_number() - date_at(times.closed, utc().local).day_number()
    if standing is :closed and days_closed > 1 {
      expect entries.is_empty()
    } else {
      expect entries is [entry] and entry.starts_with("[{standing}] ")
    }

    is_reminded = if times.is_help {
      @reminders().has(Page { number, topic: :help })
    } else {
      @reminders().has(shared_reminder) and @follow_ups.overdue_others().has(number)
    }

    // Staff are owed either the page or a reminder, or have heard of it within five minutes.
    may_go = standing is :waiting and (times.is_help or last_shared + 5m <= now)
    is_late = times.told is some(told) and told + 5m <= now
    has_run_out = times.took > times.asked
    if times.told is none {
      expect @pages().any(page => page.number == number and page.topic is not :found_well)
    }

    if may_go
        and (is_late or (has_run_out and times.told is some(told) and told < times.took + 1h)) {
      expect is_reminded
    }

    if is_reminded { expect may_go and (is_late or has_run_out) }
  }
}

// ## Country codes

type Spelling = local | after_a_0 | in_full

// Numbers are often shared.
data Number { digit: Digit, spelling: Spelling }
type Digit = Int where 1 <= it <= 4

fn Number.text(self, is_in_full: Bool) -> Text {
  match if is_in_full { Spelling.in_full } else { @spelling } {
    :local => "{@digit}"
    :after_a_0 => "0{@digit}"
    :in_full => "+44{@digit}"
  }
}

data Household { who: Who, own: Number, contacts: [Number; 2] }

type Move = enrolls(Household) | calls_ring_out | calls_in(calls.Key, from: Number, about: Who?)

// Returns whom the worker rings and pages about, and how each case stands, after each move.
fn play_moves(moves: [Move], code: CountryCode?) -> List<Text> {
  agency = Agency { ..utc(), policy: Policy { tries: 1, country_code: code } }
  is_in_full = code is none
  var desk = Desk.new(), now = at("09:00"), seen = List<Text>()
  for move in moves {
    now += 1s
    match move {
      :enrolls(home) => {
        contacts = home.contacts.map(number => {
          requests.Contact { name: "C{number.digit}", phone: number.text(is_in_full) }
        })

        person = neighbor(home.who.name, home.own.text(is_in_full), "10:00")
        _ = desk.take_requests([:enroll(Enrollment { ..person, contacts })], now, agency)
      }
      :calls_ring_out => for call in desk.calls() { desk.end_call(call.line, :finished, now, code) }
      :calls_in(key, from, about) => {
        person = about.map(who => copy who.name)
        call = IncomingCall { key, from: from.text(is_in_full), person }
        seen.push("fits a case: {desk.take_incoming(call, now, agency)}")
      }
    }

    desk.review(now, agency)
    while desk.start_call(now, agency) is some(call) { seen.push("{call.line} {call.callee.name}") }
    for outcome in desk.outcomes() { seen.push(outcome.map(known => "{known}") else "open") }
    for page in desk.pages() {
      text = wording.page_text(desk, page, agency.local)
      named = Who.all.filter(who => text.contains("({who})"))
      seen.push("{page.topic}: {named}, {text.count("came from their phone")} at that number")
      desk.mark_paged(page, now)
    }
  }

  seen
}

test "with a country code, a day goes just as it would if every number were written in full" (
  homes: [Household; 3],
  moves: List<Move>,
) {
  day = homes.map(home => Move.enrolls(home)) + moves
  expect play_moves(day, "44") == play_moves(day, none)
}
