// Who is called when the clock is set back.
import json
import server/scenarios { HostProcess, run_command, wait, write_file }
import ../inbox
import ../main { with_machine }
import ../samples { all_day, person }
import ./helpers {
  answer_after, enroll, headlines, numbers_rung, outcomes, pages, set_clock, start_worker,
  when_rung,
}

with scenarios

// a confirms on day 1, and the worker runs on into day 2.
fn confirm_and_run_until(time: Str) -> HostProcess {
  Exec.register_once("dial", answer_after(0s, 1))
  enroll([person("a", "1", ["8"])])
  process = start_worker("--tries 1")
  set_clock(time, 2)
  process
}

test "when a clock that was a day fast is put right, the day's call is made once more" {
  is_between_runs = each(false, true)
  with_machine(() => {
    var process = confirm_and_run_until("08:00")
    if is_between_runs { process.signal(:kill) }
    set_clock("08:00")
    if is_between_runs { process = start_worker("--tries 1") }
    expect numbers_rung() == "1"
    set_clock("09:00")
    expect numbers_rung() == "1 1"
    wait(2m)
    expect numbers_rung() == "1 1 8" and headlines() == ["UNRESOLVED: a (a)"]

    process.signal(:kill)
    _ = start_worker("--tries 1")
    expect outcomes() == [:confirmed, :with_staff(:nobody_confirmed)]
    set_clock("09:00", 2)
    expect numbers_rung() == "1 1 8 1"
  })
}

test "a call that waits after the clock has gone back a day counts for that day's new case" {
  with_machine(() => {
    confirm_and_run_until("08:00").signal(:kill)
    set_clock("09:30")
    _ = run_command("incoming desk --key well --from 1")
    _ = start_worker("--tries 1")
    expect numbers_rung() == "1" and outcomes() == [:confirmed, :confirmed]
  })
}

test "a waiting message shows that the clock has gone back, even if no worker saw the later day" {
  had_case = each(true, false)
  with_machine(() => {
    enroll([person("a", "1", ["8"])])
    if had_case {
      Exec.register_once("dial", answer_after(0s, 1))
      start_worker().signal(:kill)
    }

    set_clock("07:00", 2)
    for _ in 0..2 { enroll([person("a", "1", ["8"])]) }
    set_clock("09:30")
    _ = start_worker("--tries 1")
    wait(5m)
    expect numbers_rung() == if had_case { "1 1 8" } else { "1 8" }
    expect headlines() == ["UNRESOLVED: a (a)"]
  })
}

test "a message that was on its way at midnight isn't taken for a clock that has gone back" {
  with_machine(() => {
    when_rung("1", [:stdout("human\nkey 1\n")])
    enroll([all_day("a", "1")])
    _ = start_worker()
    set_clock("23:58")
    late = inbox.Message { at: Clock.now(), content: :requests([]) }
    wait(3m)
    write_file("desk/inbox/{late.at.sort_key()}-0.json", json.encode(late))
    wait(1m)
    expect numbers_rung() == "1 1" and outcomes() == [:confirmed, :confirmed]
  })
}

test "a clock that's set back past midnight brings no call for hours that have ended" {
  with_machine(() => {
    _ = confirm_and_run_until("00:01")
    set_clock("23:58")
    wait(5m)
    set_clock("08:59", 2)
    expect numbers_rung() == "1" and pages().is_empty()
    set_clock("09:00", 2)
    expect numbers_rung() == "1 1"
  })
}

test "someone whose hours have ended on the corrected day is due on it, if a later day's had begun" {
  (time, rung, reason) =
    each(("10:30", "1 1 1 8", "everyone was tried"), ("15:00", "1 1", "time ran out"))
  with_machine(() => {
    for _ in 0..2 { Exec.register_once("dial", answer_after(0s, 1)) }
    when_rung("1", [])
    enroll([person("a", "1", ["8"])])
    _ = start_worker("--tries 1")
    set_clock("09:00", 2)
    set_clock(time)
    expect numbers_rung() == rung
    wait(1m)
    expect numbers_rung() == rung
      and pages() is [text]
      and text.starts_with("UNRESOLVED: a (a), 1, due 2027-03-01")
      and text.contains("handed to staff: {reason}")
  })
}

test "a start at an earlier time of the same date makes nobody due again" {
  with_machine(() => {
    Exec.register_once("dial", answer_after(0s, 1))
    enroll([person("a", "1", ["8"])])
    start_worker("--tries 1").signal(:kill)
    set_clock("08:00")
    _ = start_worker("--tries 1")
    for (time, day) in [("09:00", 1), ("11:00", 1), ("08:59", 2)] { set_clock(time, day) }
    expect numbers_rung() == "1" and pages().is_empty()
    set_clock("09:00", 2)
    expect numbers_rung() == "1 1"
  })
}
