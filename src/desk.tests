// What the tests of the desk's parts share, and one test of them all together.
import bytes
import ./cases { Outcome }
import ./samples { ada, at, away, neighbor, read_late }

fn utc(lines: Lines = 2) -> Agency { Agency { local: Zone.new_utc(), lines } }

fn desk_with(people: [Enrollment], now: Moment = at("09:00")) -> Desk {
  var desk = Desk.new()
  _ = desk.take_requests(people.map(person => Request.enroll(person)), at("00:00"), utc())
  desk.review(now, utc())
  desk
}

fn Desk.outcomes(self) -> List<Outcome?> { @cases.map(case => case.outcome) }

fn Desk.ask(edit self, request: Request, now: Moment) {
  expect @take_requests([request], now, utc()).is_empty()
  @review(now, utc())
}

fn Desk.fill_lines(edit self, now: Moment, lines: Lines = 2) -> Text {
  var started = List<Text>()
  @review(now, utc(lines))
  while @start_call(now, utc(lines)) is some(call) {
    started.push("{call.line} {call.callee.name}")
  }

  started.join(", ")
}

// The call is read in turn. It's later than all that the desk has by the clock too, so going by
// that has to give the same.
fn Desk.receive(edit self, call: IncomingCall, now: Moment, agency: Agency = utc()) -> Bool {
  var by_clock = copy self
  fits = @take_incoming(call, Arrival(now), agency)
  expect by_clock.take_incoming(call, read_late(now, now), agency) == fits
  expect by_clock == self
  fits
}

fn Desk.ring_in(edit self, key: calls.Key, from: Str, now: Moment) -> Bool {
  @receive(IncomingCall { key, from }, now)
}

fn Desk.ring_in_late(edit self, key: calls.Key, from: Str, sent_at: Moment, now: Moment) -> Bool {
  @take_incoming(IncomingCall { key, from }, read_late(sent_at, now), utc())
}

type Hour = Int where 1 <= it <= 60

table Caller | number: Str {
  ada        | "100"
  bo_or_eve  | "200"
  contact    | "101"
  stranger   | "999"
}

type Who = ada | bo | eve
type Answer = rings_out | machine | machine_beeps | picks_up | presses_1 | presses_9

table signals_of(answer: Answer) -> List<Signal> {
  :rings_out     => [:no_answer]
  :machine       => [:machine]
  :machine_beeps => [:human, :well_key, :machine]
  :picks_up      => [:human]
  :presses_1     => [:human, :well_key]
  :presses_9     => [:human, :help_key]
}

// What an onlooker at the phones and the pager has seen, by person. It knows nothing of cases.
type Seen {
  said_well: Set<Text> = Set(),
  asked_for_help: Set<Text> = Set(),
  away: Set<Text> = Set(),
  pages: Set<(Text, Topic)> = Set(),
}

fn Desk.answer(edit self, call: Call, answer: Answer, now: Moment, edit seen: Seen) {
  id = copy @cases[@place_on(call.line)].person.id
  for signal in signals_of(answer) { @hear(call.line, signal, now) }
  @end_call(call.line, :finished, now)
  if answer is :presses_1 { seen.said_well.add(id) }
  if answer is :presses_9 { seen.asked_for_help.add(id) }
}

// ## Whole days

type Step =
  | minutes_pass(u8)
  | call_ends(is_first: Bool, Answer)
  | calls_in(Who, calls.Key)
  | goes_away(Who)
  | crash
  | pages_get_through

fn Desk.deliver_pages(edit self, now: Moment, edit seen: Seen) {
  for page in @pages() {
    if @cases.first_where(case => case.number == page.number) is some(case) {
      seen.pages.add((case.person.id, page.topic))
    }

    @mark_paged(page, now)
  }
}

test "however a day goes, everyone ends it confirmed, excused or with staff" (steps: List<Step>) {
  people = [
    Enrollment { ..ada(), routines: [samples.routine("09:05", "09:30")] },
    neighbor("bo", "200", "09:15"),
    neighbor("eve", "300", "11:00"),
  ]

  var desk = desk_with(people), now = at("09:00"), seen = Seen {}
  for step in steps {
    while desk.start_call(now, utc()) is some(call) {
      if call.callee.phone == "100" { expect now < at("09:05") or now >= at("09:30") }
    }

    busy = desk.calls()
    expect busy.size <= 2 and Set.of(busy.map(call => call.callee.phone)).size == busy.size
    match step {
      // The day never ends, so that each person has one case.
      :minutes_pass(minutes) => now = min(now + 1m * (Int(minutes) % 20), at("23:00"))
      :call_ends(is_first, answer) => if not busy.is_empty() {
        desk.answer(busy[if is_first { 0 } else { busy.size - 1 }], answer, now, edit seen)
      }
      :calls_in(who, key) => {
        expect desk.ring_in(key, people[Int(who)].phone, now)
        if key is :well { seen.said_well.add(who.name) } else { seen.asked_for_help.add(who.name) }
      }
      :goes_away(who) => {
        desk.ask(away(who.name, 1, 1), now)
        seen.away.add(who.name)
      }
      :crash => {
        desk = bytes.try_decode<Desk>(bytes.encode(desk)) else panic("the state reads back")
        for call in busy { desk.end_call(call.line, :lost, now) }
      }
      :pages_get_through => desk.deliver_pages(now, edit seen)
    }

    desk.review(now, utc())
  }

  desk.drain(now)
  for call in desk.calls() { desk.answer(call, :rings_out, now, edit seen) }
  desk.drain(now)
  desk.deliver_pages(now, edit seen)

  expect desk.cases.size == 3
  for case in desk.cases {
    id = case.person.id
    expect seen.pages.has((id, :help)) == seen.asked_for_help.has(id)
    expect match case.outcome {
      some(:confirmed) => seen.said_well.has(id)
      some(:excused(_)) => seen.away.has(id)
      some(:with_staff(_)) => seen.pages.has((id, :help)) or seen.pages.has((id, :unresolved))
      none => false
    }
  }
}
