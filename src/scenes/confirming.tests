// Which presses of 1 mark someone well.
import exec { Script }
import server/scenarios { CommandResult, move_clock, run_command, wait }
import ../main { with_machine }
import ../samples { person }
import ./helpers {
  answer_after, calls_made, enroll, enroll_with_shared_phone, headlines, numbers_rung, outcomes,
  pages, saved_cases, start_worker,
}

with scenarios

fn press_1_and_wait(time: Duration) -> Script {
  Script { steps: [:stdout("human\nkey 1\n"), :sleep(time)] }
}

test "a 1 on a call that's hung up or fails is only a try, and the history says why" {
  (first_call, why) = each(
    (press_1_and_wait(4s), "the worker hung up"),
    (Script { ..press_1_and_wait(4s), ignores_signals: true }, "the worker hung up"),
    (Script { ..press_1_and_wait(0s), code: 1 }, "the dialer failed"),
  )
  with_machine(() => {
    Exec.register_once("dial", first_call, ["--number=1"])
    enroll_with_shared_phone()
    _ = start_worker("--call-time 2s --tries 2 --retry-after 1s")
    wait(30s)
    expect calls_made(saved_cases()[0]).map(call => call.callee.phone) == ["1", "1", "8"]
    expect outcomes().all(outcome => outcome == :with_staff(:nobody_confirmed))
    expect pages().filter(text => text.contains("a (a)")) is [text]
      and text.starts_with("UNRESOLVED")
      and text.contains("a person answered, 1 was pressed, {why}, so the 1 doesn't count\n")
  })
}

test "a 1 only counts in a drain if its call ends by itself in time" {
  is_in_time = each(false, true)
  with_machine(() => {
    Exec.register("dial", press_1_and_wait(if is_in_time { 1.5s } else { 4s }), ["--number=1"])
    enroll_with_shared_phone()
    process = start_worker("--drain-time 1s")
    process.signal(:term)
    expect process.wait_for_exit(10s) == 0
    expect outcomes()[0] == if is_in_time { :confirmed } else { :with_staff(:drained) }
    expect headlines().has("UNRESOLVED: a (a)") == not is_in_time
    expect not headlines().has("FOUND WELL: a (a)")
  })
}

test "an id confirms from that person's own number, or a contact's that hasn't been rung" {
  with_machine(() => {
    enroll_with_shared_phone()
    _ = start_worker()
    _ = run_command("incoming desk --key well --person b --from {each(2, 9)}")
    wait(1s)
    expect outcomes() == [none, :confirmed, none]
  })
}

test "an id from any other number, or none, confirms nobody and is logged" {
  from = each("--from 1", "--from 8", "--from 7", "")
  with_machine(() => {
    enroll_with_shared_phone()
    process = start_worker()
    expect run_command("incoming desk --key well --person b {from}") == CommandResult {}
    wait(1s)
    expect outcomes() == [none, none, none] and pages().is_empty()
    expect process.stderr()
      .contains("called in about b to say that all is well, which fits no case")
  })
}

// ## Numbers that change during a call

test "a 1 from a contact who was removed during the call confirms nobody, but a 9 counts" {
  key = each(1, 9)
  with_machine(() => {
    Exec.register("dial", answer_after(10s, key), ["--number=8"])
    enroll([person("a", "1", ["8"])])
    _ = start_worker("--tries 1")
    wait(35s)
    enroll([person("a", "1", ["9"])])
    wait(1m)
    if key == 1 {
      expect numbers_rung() == "1 8 9" and headlines() == ["UNRESOLVED: a (a)"]
      expect pages()[0].contains(
        "called c8 8: a person answered, 1 was pressed, the number had been removed, "
          + "so the 1 doesn't count\n"
      )
    } else {
      expect numbers_rung() == "1 8" and headlines() == ["HELP NEEDED: a (a)"]
    }
  })
}

test "a 1 at a number that has been corrected is only a try, even if both are noticed at once" {
  is_paused = each(false, true)
  with_machine(() => {
    Exec.register("dial", answer_after(10s, 1), ["--number=1"])
    enroll([person("a", "1", ["8"])])
    process = start_worker("--tries 2 --retry-after 1s")
    if is_paused { process.signal(:stop) }
    enroll([person("a", "2", ["8"])])
    wait(15s)
    if is_paused { process.signal(:cont) }
    wait(5s)
    expect outcomes() == [none] and numbers_rung() == "1 2"
    wait(30s)
    expect numbers_rung() == "1 2 8"
  })
}

test "a 1 still counts if the number was only spelled another way during the call" {
  with_machine(() => {
    Exec.register("dial", answer_after(10s, 1), ["--number=+15550151"])
    enroll([person("a", "5550151", ["8"])])
    _ = start_worker("--tries 1 --country-code 1")
    enroll([person("a", "+15550151", ["8"])])
    wait(15s)
    expect outcomes() == [:confirmed]
  })
}

test "a 1 from a removed number isn't paged as good news of a case that staff have" {
  with_machine(() => {
    Exec.register("dial", answer_after(10s, 1), ["--number=1"])
    enroll([person("a", "1", ["8"])])
    move_clock(59m + 56s)
    _ = start_worker("--search-time 1s")
    wait(5s)
    enroll([person("a", "2", ["8"])])
    wait(1m)
    expect headlines() == ["UNRESOLVED: a (a)"]
  })
}
