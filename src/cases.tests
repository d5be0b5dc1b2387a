import zone { Zone }
import ./samples { ada, at, hours, march, routine }

fn case_of(person: Enrollment) -> Case {
  Case.new(1, person, schedule.for_day(person, march(1), Moment.epoch(), Zone.new_utc(), Policy {}))
}

// Makes the next call as soon as it's allowed. It lasts a minute, and hears these signals.
fn Case.make_call(edit self, edit now: Moment, signals: [Signal]) -> Text {
  next = @next_call(now, Policy {}) else panic("there's nobody left to call")
  @start_call(1, next.callee, next.not_before)
  now = next.not_before + 1m
  for signal in signals { @hear(signal, now) }
  @end_call(:finished, now, code: none)
  @review(now, Policy {})
  "{next.callee.name} {zone.format("%H:%M", next.not_before)}"
}

// Lists the calls that are made if nobody ever answers.
fn unanswered_search(person: Enrollment, start: Str = "09:00") -> Text {
  var case = case_of(person), now = at(start), made = List<Text>()
  while case.is_open() { made.push(case.make_call(edit now, [:no_answer])) }
  expect case.outcome == :with_staff(:nobody_confirmed) and case.unsent == [:unresolved]
  made.join(", ")
}

test "the person is tried three times, then each contact in order, and then staff" {
  expect unanswered_search(ada()) == "Ada 09:00, Ada 09:11, Ada 09:22, Cy 09:23, Di 09:24"
}

test "calls wait for the end of a routine" {
  person = Enrollment { ..ada(), routines: [routine("08:00", "09:05"), routine("09:10", "09:40")] }
  expect unanswered_search(person) == "Ada 09:05, Ada 09:40, Ada 09:51, Cy 09:52, Di 09:53"
}

test "contacts aren't kept waiting for a retry that can't fit in the hours" {
  person = Enrollment { ..ada(), routines: [routine("09:05", "10:00")] }
  expect unanswered_search(person) == "Ada 09:00, Cy 09:01, Di 09:02"
}

test "a first call that's late still comes before the contacts" {
  expect unanswered_search(ada(), "10:30") == "Ada 10:30, Cy 10:31, Di 10:32"
}

test "someone with no contacts goes straight to staff, and a repeated contact is called once" {
  brief = Enrollment { ..ada(), hours: hours("09:00", "09:05") }
  expect unanswered_search(Enrollment { ..brief, contacts: [] }) == "Ada 09:00"
  expect unanswered_search(Enrollment { ..brief, contacts: brief.contacts + brief.contacts })
    == "Ada 09:00, Cy 09:01, Di 09:02"
}

test "the search goes on after a machine, and ends when a person presses 1" {
  var case = case_of(ada()), now = at("09:00")
  for _ in 0..each(0, 1, 3) { _ = case.make_call(edit now, [:machine, :well_key]) }
  expect case.is_open()
  _ = case.make_call(edit now, [:human, :well_key])
  expect case.outcome == :confirmed and case.unsent.is_empty()
}

fn case_on_a_line() -> Case {
  var case = case_of(ada())
  case.start_call(1, Callee { role: :person, name: "Ada", phone: "100" }, at("09:00"))
  case
}

test "help is owed to staff before the call ends, and once however often 9 is pressed" {
  var case = case_on_a_line()
  for signal in [Signal.human, :well_key, :help_key, :help_key] { case.hear(signal, at("09:00")) }
  expect case.outcome == :with_staff(:help) and case.unsent == [:help]
  case.end_call(:finished, at("09:01"), code: none)
  case.mark_paged(:help, at("09:01"))
  expect case.outcome == :with_staff(:help) and case.unsent.is_empty()
}

test "the deadline doesn't wait for a call, and staff hear how that call ended" {
  var case = case_on_a_line()
  case.review(at("10:59:59"), Policy {})
  expect case.is_open()
  case.review(at("11:00"), Policy {})
  for signal in [Signal.human, :well_key] { case.hear(signal, at("11:00")) }
  case.end_call(:finished, at("11:01"), code: none)
  expect case.outcome == :with_staff(:out_of_time) and case.unsent == [:unresolved, :found_well]
}

test "good news that gets through just as help is asked for leaves the help owed" {
  var case = case_of(ada())
  case.review(at("11:00"), Policy {})
  for key in [calls.Key.well, :help] {
    case.take_incoming(
      IncomingCall { key, from: "100" },
      Arrival(at("11:01")),
      is_overtaken: false,
      code: none,
    )
  }

  case.mark_paged(:found_well, at("11:01"))
  expect case.unsent == [:unresolved, :help] and case.history.last()?.event == :paged(:found_well)
}
