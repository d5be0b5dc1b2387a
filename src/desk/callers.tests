import ../requests
import ../samples { ada, at, neighbor, withdraw }
import ../wording

test "calling in before the hours doesn't count, even if it's read after they've begun" {
  var desk = desk_with([ada()], at(each("08:59", "09:00")))
  expect not desk.ring_in(:well, "100", at("08:59"))
  expect desk.fill_lines(at("09:00")) == "1 Ada"
}

test "a contact can call back about the one person that they were rung for" {
  var desk = desk_with([ada(), neighbor("Bo", "200", "09:01")])
  expect desk.fill_lines(at("09:00"), 1) == "1 Bo" and not desk.ring_in(:well, "101", at("09:00"))
  desk.end_call(1, :finished, at("09:01"))
  expect desk.fill_lines(at("09:01"), 1) == "1 Cy" and desk.ring_in(:well, "101", at("09:01"))
  expect desk.outcomes() == [none, :confirmed]
}

test "a contact who was rung for two people confirms neither, even once one is found well" {
  var desk = desk_with([neighbor("Bo", "200", "09:01"), neighbor("Eve", "300", "09:01")])
  expect desk.fill_lines(at("09:00")) == "1 Bo, 2 Eve"
  for line in [1, 2] { desk.end_call(line, :finished, at("09:01")) }
  expect desk.fill_lines(at("09:01")) == "1 Cy"
  desk.end_call(1, :finished, at("09:02"))
  expect desk.ring_in(:well, "200", at("09:02"))

  // Cy rings back about Bo, and so the call about Eve finds the line busy.
  expect desk.fill_lines(at("09:02")) == "1 Cy"
  desk.hear(1, :busy, at("09:02"))
  if each(true, false) { desk.end_call(1, :finished, at("09:02")) }
  _ = desk.ring_in(:well, "101", at("09:03"))
  expect desk.outcomes() == [:confirmed, none]
}

test "a number that's no longer someone's own doesn't confirm them, even while it's ringing" {
  var desk = desk_with([ada()])
  expect desk.fill_lines(at("09:00")) == "1 Ada"
  desk.ask(:enroll(Enrollment { ..ada(), phone: "200" }), at("09:00"))
  if each(true, false) { desk.end_call(1, :finished, at("09:01")) }
  expect not desk.ring_in(:well, "100", at("09:01")) and desk.outcomes() == [none]
}

test "a contact who has been dropped confirms nobody, even if they were rung" {
  bo = neighbor("Bo", "200", "09:01")
  var desk = desk_with([copy bo])
  expect desk.fill_lines(at("09:00")) == "1 Bo"
  desk.end_call(1, :finished, at("09:01"))
  expect desk.fill_lines(at("09:01")) == "1 Cy"
  desk.ask(:enroll(Enrollment { ..bo, contacts: [] }), at("09:01"))

  call = IncomingCall {
    key: :well,
    from: "101",
    person: if each(true, false) { "Bo" } else { none },
  }

  expect not desk.receive(call, at("09:02")) and desk.outcomes() == [none]
}

test "a number that two people share confirms neither, unless the caller says who they are" {
  var desk = desk_with([ada(), neighbor("Bo", "100", "10:00")])
  expect not desk.ring_in(:well, "100", at("09:00"))
  expect desk.receive(IncomingCall { key: :well, from: "100", person: "Bo" }, at("09:00"))
  expect desk.outcomes() == [none, :confirmed]
}

test "a case that's only kept for its follow-up doesn't put a contact's call in doubt" {
  var desk = desk_with([neighbor("Bo", "200", "09:01")])
  for _ in 0..3 {
    _ = desk.fill_lines(at("09:00:59"))
    desk.end_call(1, :finished, at("09:00:59"))
  }

  desk.ask(withdraw("Bo"), at("12:00"))
  desk.mark_paged(desk.pages()[0], at("12:00"))
  desk.ask(:enroll(neighbor("Eve", "300", "09:01")), at("08:00", 3))
  expect desk.fill_lines(at("09:00", 3)) == "1 Eve"
  desk.end_call(1, :finished, at("09:01", 3))
  expect desk.fill_lines(at("09:01", 3)) == "1 Cy" and desk.ring_in(:well, "101", at("09:01", 3))
  expect desk.outcomes() == [:confirmed]
  expect desk.follow_ups.all[1].subject is :old_case(case) and case.has_called_contact("101", none)
}

// ## Country codes

type Spelling = local | after_a_0 | in_full

// Numbers are often shared.
data Number { digit: Digit, spelling: Spelling }
type Digit = Int where 1 <= it <= 4

fn Number.text(self, is_in_full: Bool) -> Text {
  match if is_in_full { Spelling.in_full } else { @spelling } {
    :local => "{@digit}"
    :after_a_0 => "0{@digit}"
    :in_full => "+44{@digit}"
  }
}

data Household { who: Who, own: Number, contacts: [Number; 2] }

type Move = enrolls(Household) | calls_ring_out | calls_in(calls.Key, from: Number, about: Who?)

// Returns whom the worker rings and pages about, and how each case stands, after each move.
fn play_moves(moves: [Move], code: CountryCode?) -> List<Text> {
  agency = Agency { ..utc(), policy: Policy { tries: 1, country_code: code } }
  is_in_full = code is none
  var desk = Desk.new(), now = at("09:00"), seen = List<Text>()
  for move in moves {
    now += 1s
    match move {
      :enrolls(home) => {
        contacts = home.contacts.map(number => {
          requests.Contact { name: "C{number.digit}", phone: number.text(is_in_full) }
        })

        person = neighbor(home.who.name, home.own.text(is_in_full), "10:00")
        _ = desk.take_requests([:enroll(Enrollment { ..person, contacts })], now, agency)
      }
      :calls_ring_out => for call in desk.calls() { desk.end_call(call.line, :finished, now, code) }
      :calls_in(key, from, about) => {
        person = about.map(who => copy who.name)
        call = IncomingCall { key, from: from.text(is_in_full), person }
        seen.push("fits a case: {desk.receive(call, now, agency)}")
      }
    }

    desk.review(now, agency)
    while desk.start_call(now, agency) is some(call) { seen.push("{call.line} {call.callee.name}") }
    for outcome in desk.outcomes() { seen.push(outcome.map(known => "{known}") else "open") }
    for page in desk.pages() {
      text = wording.page_text(desk, page, agency.local)
      named = Who.all.filter(who => text.contains("({who})"))
      seen.push("{page.topic}: {named}, {text.count("came from their phone")} at that number")
      desk.mark_paged(page, now)
    }
  }

  seen
}

test "with a country code, a day goes just as it would if every number were written in full" (
  homes: [Household; 3],
  moves: List<Move>,
) {
  day = homes.map(home => Move.enrolls(home)) + moves
  expect play_moves(day, "44") == play_moves(day, none)
}
