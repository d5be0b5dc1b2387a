// Good news never follows a later request for help, or overtakes an alarm.
import exec { Script }
import json
import server/scenarios { HostProcess, move_clock, run_command, wait, write_file }
import ../calls { IncomingCall }
import ../inbox
import ../main { with_machine }
import ../samples { ada, crowd, person }
import ./helpers {
  answer_after, enroll, enroll_with_shared_phone, hand_a_to_staff, headlines, help_from_a,
  numbers_rung, outcomes, pages, start_worker, status_lines, topics_sent, well_from_a, when_rung,
}

with scenarios

// ## After a request for help

test "a 1 on a call that began before a request for help doesn't tell staff that all is well" {
  with_machine(() => {
    when_rung("101", [:sleep(each(1s, 15s)), :stdout("human\nkey 1\n"), :sleep(20s)])
    enroll([ada()])
    _ = start_worker("--tries 1")
    wait(40s)
    _ = run_command("incoming desk --key help --from 100")
    wait(5m)
    expect numbers_rung() == "100 101" and headlines() == ["HELP NEEDED: Ada (ada)"]
  })
}

test "good news that hasn't got through to staff doesn't follow a request for help" {
  first_try =
    each(Script { steps: [:read_to_end], code: 1 }, Script { steps: [:read_to_end, :sleep(20s)] })
  with_machine(() => {
    Exec.register_once("page", first_try, ["--topic=found_well"])
    enroll([ada()])
    process = start_worker("--tries 1")
    wait(2m)
    _ = run_command("incoming desk --key well --from 101")
    wait(5s)
    _ = run_command("incoming desk --key help --from 100")
    wait(5m)
    sent = process.stderr().lines().filter_map(line => line.cut_text("paged staff: ").1).join(", ")
    expect sent == "UNRESOLVED, HELP NEEDED" and pages().size == 3
  })
}

test "good news that was stopped by a request for help doesn't put off the next" {
  with_machine(() => {
    Exec.register_once("page", Script { steps: [:sleep(20s)] }, ["--topic=found_well"])
    Exec.register("page", Script {}, ["--topic=help"])
    process = hand_a_to_staff()
    _ = run_command(well_from_a)
    wait(100ms)
    process.signal(:stop)
    for command in [help_from_a, well_from_a] { _ = run_command(command) }
    process.signal(:cont)
    wait(1s)
    expect topics_sent(process) == ["UNRESOLVED", "HELP NEEDED", "FOUND WELL"]
  })
}

test "help from a shared phone holds back older good news, but not a later call's" {
  first_try =
    each(Script { steps: [:read_to_end], code: 1 }, Script { steps: [:read_to_end, :sleep(20s)] })
  with_machine(() => {
    Exec.register_once("page", first_try, ["--topic=found_well"])
    enroll_with_shared_phone()
    process = start_worker("--tries 1")
    wait(2m)
    _ = run_command("incoming desk --key well --from 2 --person b")
    wait(5s)
    _ = run_command("incoming desk --key help --from 2")
    wait(1m)
    expect topics_sent(process)[3..] == ["HELP NEEDED"]

    _ = run_command("incoming desk --key well --from 2 --person b")
    wait(1m)
    expect topics_sent(process)[3..] == ["HELP NEEDED", "FOUND WELL"]
    expect outcomes().all(outcome => outcome == :with_staff(:nobody_confirmed))
  })
}

test "older good news that's being sent doesn't pass for a later call's that's read with the help" {
  with_machine(() => {
    Exec.register_once("page", Script { steps: [:read_to_end, :sleep(20s)] }, [
      "--topic=found_well",
    ])
    enroll_with_shared_phone()
    process = start_worker("--tries 1")
    wait(2m)
    _ = run_command("incoming desk --key well --from 2 --person b")
    wait(1s)
    process.signal(:stop)
    for call in ["help --from 2", "well --from 9"] {
      _ = run_command("incoming desk --key {call}")
      wait(1s)
    }

    process.signal(:cont)
    wait(1m)
    expect topics_sent(process)[3..] == ["HELP NEEDED", "FOUND WELL"]
    expect pages().last() is some(text) and text.contains("9 called in to say that all is well")
  })
}

test "a request for help that's read late doesn't hold back the good news that came after it" {
  with_machine(() => {
    Exec.register_once("page", Script { steps: [:read_to_end], code: 1 }, ["--topic=found_well"])
    enroll_with_shared_phone()
    process = start_worker("--tries 1")
    wait(2m)
    help = inbox.Message {
      at: Clock.now(),
      content: :incoming(IncomingCall { key: :help, from: "2" }),
    }

    wait(1s)
    _ = run_command("incoming desk --key well --from 2 --person b")
    wait(1s)
    write_file("desk/inbox/0.json", json.encode(help))
    wait(1m)
    expect topics_sent(process)[3..] == ["HELP NEEDED", "FOUND WELL"]
  })
}

test "a clock that's set back doesn't make older good news pass for later news" {
  with_machine(() => {
    Exec.register_once("page", Script { steps: [:read_to_end], code: 1 }, ["--topic=found_well"])
    enroll_with_shared_phone()
    process = start_worker("--tries 1")
    wait(2m)
    _ = run_command("incoming desk --key well --from 2 --person b")
    wait(1s)
    move_clock(-1m)
    _ = run_command("incoming desk --key help --from 2")
    wait(2m)
    expect topics_sent(process)[3..] == ["HELP NEEDED"]
  })
}

// ## Behind an alarm

// The first run of the pager for a's `topic` fails or is slow, and a calls in well 2 seconds into
// it. Either way, that page gets through about 8 seconds later.
fn call_in_well_during_alarm(topic: Str) -> HostProcess {
  first_try = each(Script { code: 1 }, Script { steps: [:read_to_end, :sleep(10s)] })
  Exec.register_once("page", first_try, ["--topic={topic}"])
  if topic == "help" { Exec.register_once("dial", answer_after(0s, 9)) }
  enroll([person("a", "1", ["8"])])
  process = start_worker(pace: :brisk)
  wait(1.5s)
  _ = run_command(well_from_a)
  process
}

test "good news waits for its case's alarm, and then goes at once, even in a drain" {
  (topic, alarm) = each(("unresolved", "UNRESOLVED"), ("help", "HELP NEEDED"))
  with_machine(() => {
    process = call_in_well_during_alarm(topic)
    wait(1s)
    expect status_lines()[3] == "Pages not yet sent: 2"
    if each(false, true) { process.signal(:term) }
    wait(6.5s)
    expect not headlines().has("FOUND WELL: a (a)")
    wait(1s)
    expect topics_sent(process).filter(sent => sent != "WORKER") == [copy alarm, "FOUND WELL"]
  })
}

test "help doesn't wait for good news that's waiting, which then never goes" {
  with_machine(() => {
    process = call_in_well_during_alarm("unresolved")
    wait(1s)
    _ = run_command(help_from_a)
    wait(100ms)
    expect topics_sent(process) == ["HELP NEEDED"]
    wait(1m)
    expect topics_sent(process) == ["HELP NEEDED", "UNRESOLVED"]
    expect not headlines().has("FOUND WELL: a (a)")
  })
}

test "good news waits for no reminder or other case's page, and no other page waits for it" {
  (hanging, other) = each(("found_well", "UNRESOLVED"), ("unresolved", "FOUND WELL"))
  with_machine(() => {
    enroll(crowd(5))
    process = start_worker(pace: :brisk)
    Exec.register("page", Script { steps: [:read_to_end, :sleep(24h)] }, ["--topic={hanging}"])
    wait(2s)
    enroll(crowd(5, first: 10))
    for number in 0..5 { _ = run_command("incoming desk --key well --from {number}") }
    wait(100ms)
    enroll([person("20", "20")])
    wait(100ms)
    sent = topics_sent(process)[5..]
    expect sent == List.filled(if hanging == "found_well" { 6 } else { 5 }, copy other)
  })
}
