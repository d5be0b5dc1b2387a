// Starting each call on time, and never early.
import exec { Script }
import sim
import time
import server/scenarios { move_clock, set_disk_fault, wait }
import ../main { with_machine }
import ../requests { Enrollment, Hours, Routine }
import ../samples { ada, neighbor, person }
import ../schedule { Span }
import ./helpers {
  Few, Made, calls_made, enroll, numbers_rung, pages, saved_cases, start_worker, when_rung,
}

with scenarios

// Everyone has a line. Their first calls end `apart`, and their retries ring for 20 seconds.
fn check_retries_are_prompt(people: Int, apart: Duration, hours_end: Str, answer: Str) {
  sim.set_max_delay(0ms)
  for number in 0..people {
    first = Script { steps: [:sleep(1s + apart * number), :stdout("no-answer\n")] }
    Exec.register_once("dial", first, ["--number={number}"])
    when_rung("{number}", [:sleep(20s), :stdout(answer)])
    enroll([person("{number}", "{number}", from: "00:00", to: hours_end)])
  }

  _ = start_worker("--lines {people} --tries 2 --retry-after 2s")
  wait(1s)
  set_disk_fault(:slow(10ms))  // Otherwise it would take no time to start a retry.
  wait(50s)
  expect saved_cases().size == people
  for case in saved_cases() {
    expect calls_made(case) is [first, retry] and 2s <= retry.from - first.to < 2.2s
  }
}

test "four calls that ring out together are all retried on time" {
  with_machine(() => check_retries_are_prompt(4, 3ms, "23:59", "no-answer\n"))
}

test "nobody loses a retry near the end of their hours, and staff see both calls" {
  with_machine(() => {
    check_retries_are_prompt(4, 3ms, "09:00:12", "no-answer\n")
    expect pages().size == 4
    expect pages().all(text => text.starts_with("UNRESOLVED") and text.count("no answer") == 2)
  })
}

test "people who confirm on a retry near the end of their hours don't go to staff" {
  with_machine(() => {
    check_retries_are_prompt(4, 3ms, "09:00:12", "human\nkey 1\n")
    expect saved_cases().all(case => case.outcome == :confirmed) and pages().is_empty()
  })
}

test "two retries are on time however closely they come due" {
  apart = each(0ms, 1ms, 2ms, 5ms, 10ms, 20ms, 50ms)
  with_machine(() => check_retries_are_prompt(2, apart, "23:59", "no-answer\n"))
}

test "a contact is called as soon as a retry that's waiting for its number no longer fits" {
  first = each(
    Enrollment { ..ada(), hours: samples.hours("09:00", "09:00:40") },
    Enrollment { ..ada(), routines: [samples.routine("09:00:40", "10:00")] },
  )
  with_machine(() => {
    enroll([copy first, neighbor("Bo", "100")])
    _ = start_worker("--retry-after 5s")
    wait(38s)
    expect numbers_rung() == "100 100"
    wait(1.5s)
    expect numbers_rung() == "100 100 101"
  })
}

test "a retry is on time if the clock is set forward to it" {
  with_machine(() => {
    enroll([ada()])
    _ = start_worker()
    wait(40s)
    move_clock(10m)
    wait(1s)
    expect numbers_rung() == "100 100"
  })
}

test "a retry that came due while the worker was down is made, though the hours are nearly over" {
  with_machine(() => {
    enroll([ada()])
    start_worker().signal(:kill)
    move_clock(55m)
    _ = start_worker()
    expect numbers_rung() == "100 100"
  })
}

type Seconds = Int where 0 <= it <= 150
type Minutes = Int where 0 <= it <= 55

// The first call rings until it's hung up, which is within three minutes.
test "whenever the worker crashes, and for however long, the retry is neither early nor put off" (
  uptime: Seconds,
  outage: Minutes,
) {
  with_machine(() => {
    Exec.register_once("dial", Script { steps: [:sleep(24h)] })
    enroll([ada()])
    first = start_worker()
    wait(1s * uptime)
    first.signal(:kill)
    move_clock(1m * outage)
    _ = start_worker()

    elapsed = 1s * uptime + 1m * outage
    due = min(1s * uptime, 2m) + 10m
    if elapsed < due - 5s {
      move_clock(due - 5s - elapsed)
      wait(1s)
      expect numbers_rung() == "100"
    }

    move_clock(max(13m - max(elapsed, due), 0s))
    wait(1s)
    expect numbers_rung() == "100 100"
  })
}

// ## Generated mornings

type Ring = Int where 0 <= it <= 8000  // in milliseconds

// Someone with one routine and one contact. Their times are in seconds. Numbers are often shared.
data Resident {
  phone: Few,
  contact: Few,
  begins: Few,
  before_routine: Few,
  routine: Few,
  hours: Few,
}

type Residents = List<Resident> where 2 <= it.size <= 5

fn Resident.hours_span(self) -> Span {
  from = samples.at("09:00:01") + 1s * @begins
  Span { from, to: from + 3s * @hours }
}

fn Resident.routine_span(self) -> Span {
  from = @hours_span().from + 2s * @before_routine
  Span { from, to: from + 1s * @routine }
}

fn Resident.enrollment(self, id: Int) -> Enrollment {
  routine = Routine {
    from: time.time_of_day(@routine_span().from),
    to: time.time_of_day(@routine_span().to),
  }

  hours = Hours {
    from: time.time_of_day(@hours_span().from),
    to: time.time_of_day(@hours_span().to),
  }

  Enrollment { ..person("{id}", "{@phone}", ["{@contact}"]), hours, routines: [routine] }
}

// A plain model of a search in which nobody answers, with 3 tries that are 2 seconds apart. Returns
// the number that's due to be rung at `now`, after the calls in `past`.
fn Resident.number_due(self, past: [Made], now: Moment) -> Text? {
  if past.any(call => call.to > now or call.callee.role is :contact) { return none }
  var next = max(now, past.last().map(call => call.to + 2s) else @hours_span().from)
  if @routine_span().from <= next < @routine_span().to { next = @routine_span().to }
  if past.size == 3 or (past.size > 0 and next >= @hours_span().to) { return "{@contact}" }
  if next == now { "{@phone}" } else { none }
}

test "no call starts early, or waits a second while a line and its number are free" (
  residents: Residents,
  lines: Few,
  rings: [Ring; 4],
) {
  with_machine(() => {
    for place, ring in rings { when_rung("{place + 1}", [:sleep(1ms * ring)]) }
    enroll(List.filled_by(residents.size, id => residents[id].enrollment(id)))
    _ = start_worker("--lines {lines} --retry-after 2s")
    while saved_cases().count(case => not case.is_open()) < residents.size {
      set_disk_fault(:slow(1ms * Sim.below(50)))
      wait(1s)
    }

    made = saved_cases().flat_map(calls_made)
    for id, resident in residents {
      own = made.filter(call => call.id == "{id}")
      expect own.last()?.callee.role == :contact

      var now = resident.hours_span().from
      for count, call in own {
        expect resident.number_due(own[..count], call.from) == call.callee.phone

        var idle = 0s
        while now < call.from {
          busy = made.filter(other => other.from <= now < other.to)
          is_idle = busy.size < lines
            and resident.number_due(own[..count], now) is some(number)
            and not busy.any(other => other.callee.phone == number)
          idle = if is_idle { idle + 100ms } else { 0s }
          expect idle < 1s
          now += 100ms
        }
      }
    }
  })
}
