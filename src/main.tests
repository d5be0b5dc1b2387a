// These tests run the real main on a simulated machine. Each begins on Monday 2027-03-01, just
// after 09:00 UTC.
import bytes
import codec
import exec { Script, ScriptStep }
import json
import sim
import tasks
import time
import server/scenarios {
  CommandResult, HostProcess, move_clock, start_command, wait, power_loss, read_file, write_file,
  count_files_containing, read_file_bytes, run_command, set_disk_fault,
}
import ./cases { Case }
import ./requests { Contact, Enrollment, Hours, Request, Routine }
import ./samples { ada, all_day, always_away, away, crowd, neighbor, person, withdraw }
import ./schedule { Span }

with scenarios

fn with_machine(scene: fn()) { scenarios.run(main, autostart: false, scene) }

// ## Sending

test "a file of requests is saved whole, or refused whole" {
  line = `{"type":"enroll","id":"ada","name":"Ada","phone":"100",`
    + `"hours":{"from":"09:00","to":"10:00"},`
    + `"contacts":[{"name":"Cy","phone":"101"},{"name":"Di","phone":"102"}]}`
  with_machine(() => {
    expect run_command("send desk", input: line + "\n" + `{"type":"withdraw"}`)
      == CommandResult { exit_code: 2, stderr: "reassure: line 2: id: is needed\n" }
    expect count_files_containing("Ada") == 0
    expect run_command("send desk", input: line)
      == CommandResult { stderr: "reassure: {no_worker}\n" }
    expect count_files_containing("Ada") == 1
  })
}

test "a misspelled field, or routines that fill the hours, are refused before a folder is made" {
  start = `{"type": "enroll", "id": "a", "name": "a", "phone": "1", `
    + `"hours": {"from": "09:00", "to": "10:00"}`
  (input, word) = each(
    (start + "}\n\n" + start + `, "contact": [{"name": "c8", "phone": "8"}]}`, "line 3"),
    (
      start
        + `, "routines": [{"from": "08:30", "to": "09:30"}, `
        + `{"from": "09:30", "to": "10:00", "days": ["sun"]}]}`,
      "routines",
    ),
  )
  with_machine(() => {
    sent = run_command("send desk", input: input)
    expect sent.exit_code == 2 and sent.stdout == "" and sent.stderr.contains(word)
    status = run_command("status desk")
    expect status.exit_code == 1 and status.stdout == "" and status.stderr.contains("folder")
  })
}

test "a search can't last more than 12 hours" {
  with_machine(() => {
    result = run_command("run desk --dialer true --pager true --search-time 13h")
    expect result.exit_code == 2 and result.stdout == "" and result.stderr.contains("search-time")
  })
}

test "the phone system is told if a call won't be acted on" {
  with_machine(() => {
    expect run_command("incoming desk --key help --from +100")
      == CommandResult { exit_code: 3, stderr: "reassure: {no_worker}\n" }
    expect run_command("incoming desk --key maybe").exit_code == 2
    set_disk_fault(:full)
    expect run_command("incoming desk --key help").exit_code == 1
  })
}

// ## Calling

// Says what happens whenever this number is rung. Any other number rings unanswered.
fn when_rung(number: Str, steps: List<ScriptStep>) {
  Exec.register("dial", Script { steps }, ["--number={number}"])
}

// `ring` and `page` are how long an unanswered call and a page take. `head_start` is how long the
// worker has run when `start_worker` returns.
table Pace | ring: Duration | page: Duration | head_start: Duration | options: Str {
  usual    | 30s            | 1s             | 1s                   | ""
  brisk    | 0s             | 10ms           | 500ms                | "--tries 1 --retry-after 1s --remind-after 2s --visit-time 5s"
}

fn start_worker(options: Str = "", pace: Pace = :usual) -> HostProcess {
  if pace is :brisk { sim.set_max_delay(0ms) }
  Exec.register("dial", Script { steps: [:sleep(pace.ring), :stdout("no-answer\n")] })
  Exec.register("page", Script { steps: [:read_to_end, :sleep(pace.page)] })
  process = start_command("run desk --dialer dial --pager page {pace.options} {options}")
  wait(pace.head_start)
  process
}

fn send_requests(batch: [Request]) -> CommandResult {
  run_command("send desk", input: batch.map(request => json.encode(request)).join("\n"))
}

fn post(batch: [Request]) { expect send_requests(batch).exit_code == 0 }
fn enroll(people: [Enrollment]) { post(people.map(who => Request.enroll(who))) }

fn numbers_rung() -> Text {
  Exec.calls
    .filter(words => words[0] == "dial")
    .map(words => words[3].trim_prefix("--number="))
    .join(" ")
}

test "the worker tries the person, and then their contacts until one confirms" {
  with_machine(() => {
    when_rung("100", [:sleep(9s), :stdout("human\nkey 1\n"), :sleep(2s), :stdout("machine\n")])
    when_rung("101", [:sleep(9s), :stdout("human\nkey 1")])
    process = start_worker("--tries 2 --retry-after 5m")
    enroll([ada()])
    wait(5m)
    expect numbers_rung() == "100"
    wait(5m)
    expect numbers_rung() == "100 100 101"
    expect Exec.calls[2] == ["dial", "--line=1", "--role=contact", "--number=101", "--about=Ada"]
    expect process.stderr().contains("ada: confirmed")
  })
}

test "the worker calls each day when the hours begin on the agency's clock, except in an absence" {
  scenarios.run(main, autostart: false, settings: ["TZ=EST5"], () => {
    when_rung("100", [:sleep(5s), :stdout("human\nkey 1\n")])
    enroll([ada()])
    process = start_worker()
    post([away("ada", 2, 2)])
    for _ in 0..3 {
      move_clock(5h - 2m)
      wait(4m)
      move_clock(19h - 2m)
    }

    expect numbers_rung() == "100 100" and pages().is_empty()
    news = process.stderr().lines().filter(line => not line.contains("called"))
    expect news.map(line => "{line.first_bytes(16)} {line.cut(' ').1 else ""}") == [
      "2027-03-01T14:00 ada: confirmed",
      "2027-03-02T14:00 ada: excused: away",
      "2027-03-03T14:00 ada: confirmed",
    ]
  })
}

test "calling in hangs up a call that's ringing, and ends the search" {
  with_machine(() => {
    enroll([ada()])
    process = start_worker()
    expect run_command("incoming desk --key well --from 100") == CommandResult {}
    wait(1s)
    expect process.stderr().contains("ada: called Ada 100: the worker hung up")
    wait(15m)
    expect numbers_rung() == "100"
  })
}

test "a dialer that hangs or fails doesn't hold its line" {
  with_machine(() => {
    Exec.register("dial", Script { steps: [:sleep(24h)], ignores_signals: true }, ["--number=100"])
    Exec.register("dial", Script { code: 1 }, ["--number=101"])
    enroll([ada()])
    process = start_worker("--tries 1 --lines 1")
    wait(3m)
    expect numbers_rung() == "100 101 102"
    expect process.stderr().contains("called Cy 101: the dialer failed")
  })
}

test "after a crash, the search goes on from where it was" {
  with_machine(() => {
    enroll([ada()])
    first = start_worker("--tries 1")
    wait(40s)
    first.signal(:kill)
    second = start_worker("--tries 1")
    expect numbers_rung() == "100 101 102"
    expect second.stderr().contains("called Cy 101: cut off by a crash")
  })
}

test "a worker won't start beside another, or on a state that it can't read" {
  with_machine(() => {
    first = start_worker()
    expect run_command("run desk --dialer dial --pager page")
      == CommandResult { exit_code: 1, stderr: "reassure: another worker is using desk\n" }
    first.signal(:kill)
    write_file("desk/state", "damaged")
    result = run_command("run desk --dialer dial --pager page")
    expect result.exit_code == 1 and result.stdout == "" and result.stderr.contains("state")
    expect read_file("desk/state") == "damaged"
  })
}

// ## Paging

// Returns each text that the pager has been run with, or just those with this topic.
fn pages(topic: Str? = none) -> List<Text> {
  var texts = List<Text>()
  for number, words in copy Exec.calls {
    is_wanted = if topic is some(name) {
      words == ["page", "--topic={name}"]
    } else {
      words[0] == "page"
    }

    if is_wanted { texts.push(Exec.stdin_of(number)) }
  }

  texts
}

fn reminders(topic: Str) -> List<Text> {
  pages(topic).filter(text => text.starts_with("STILL WAITING"))
}

fn headlines() -> List<Text> { pages().map(text => copy text.cut(',').0) }

test "a case that nobody confirms goes to staff with its history" {
  with_machine(() => {
    when_rung("101", [:sleep(30s), :stdout("machine\nkey 1\n")])
    enroll([ada()])
    _ = start_worker("--tries 1")
    wait(5m)
    expect pages() is [text] and text == """
      UNRESOLVED: Ada (ada), 100, due 2027-03-01, #1
        contacts: Cy 101, Di 102
        Mar 1 09:00:00 called Ada 100: no answer
        Mar 1 09:00:30 called Cy 101: a machine answered, 1 was pressed
        Mar 1 09:01:00 called Di 102: no answer
        Mar 1 09:01:30 handed to staff: everyone was tried, and nobody confirmed

      """
  })
}

test "help reaches staff while the only line is busy" {
  with_machine(() => {
    when_rung("100", [:sleep(10s), :stdout("human\nkey 9\n"), :sleep(90s)])
    enroll([ada(), neighbor("Bo", "200")])
    _ = start_worker("--lines 1")
    _ = run_command("incoming desk --key help --from 200")
    wait(1s)
    expect headlines() == ["HELP NEEDED: Bo (Bo)"]
    wait(10s)
    expect headlines() == ["HELP NEEDED: Bo (Bo)", "HELP NEEDED: Ada (ada)"]
    wait(5m)
    expect numbers_rung() == "100"
    expect headlines()[2..] == ["STILL WAITING: Bo (Bo)", "STILL WAITING: Ada (ada)"]
  })
}

test "help reaches staff at once while other pages hang, and more of them wait" {
  with_machine(() => {
    Exec.register("page", Script { steps: [:read_to_end, :sleep(24h)] }, ["--topic=unresolved"])
    enroll(crowd(30))
    process = start_worker("--lines 30 --tries 1")
    wait(35s)
    if each(false, true) { process.signal(:term) }
    expect pages().size == 4

    _ = run_command("incoming desk --key help --from 29")
    wait(500ms)
    expect headlines()[4..] == ["HELP NEEDED: 29 (29)"]
  })
}

test "a page is sent until it gets through, even across a crash" {
  with_machine(() => {
    Exec.register_once("page", Script { steps: [:read_to_end], code: 1 })
    for _ in 0..2 {
      Exec.register_once("page", Script { steps: [:read_to_end, :sleep(24h)] })
    }

    first = start_worker()
    _ = run_command("incoming desk --key help")
    wait(55s)
    expect pages().size == 3
    first.signal(:kill)
    _ = start_worker()
    wait(5m)
    expect pages().size == 4 and pages().all(text => text.starts_with("HELP NEEDED"))
  })
}

test "an idle worker wakes for a failed page's retry on time, even if the clock is set back" {
  with_machine(() => {
    sim.set_max_delay(0ms)
    Exec.register_once("page", Script { steps: [:read_to_end], code: 1 })
    _ = start_worker()
    _ = run_command("incoming desk --key help")
    wait(5s)
    move_clock(each(0s, -1h))
    wait(4.9s)
    expect pages().size == 1
    wait(200ms)
    expect pages().size == 2
  })
}

test "a 1 on a call that began before a request for help doesn't tell staff that all is well" {
  with_machine(() => {
    when_rung("101", [:sleep(each(1s, 15s)), :stdout("human\nkey 1\n"), :sleep(20s)])
    enroll([ada()])
    _ = start_worker("--tries 1")
    wait(40s)
    _ = run_command("incoming desk --key help --from 100")
    wait(5m)
    expect numbers_rung() == "100 101" and headlines() == ["HELP NEEDED: Ada (ada)"]
  })
}

test "good news that hasn't got through to staff doesn't follow a request for help" {
  first_try =
    each(Script { steps: [:read_to_end], code: 1 }, Script { steps: [:read_to_end, :sleep(20s)] })
  with_machine(() => {
    Exec.register_once("page", first_try, ["--topic=found_well"])
    enroll([ada()])
    process = start_worker("--tries 1")
    wait(2m)
    _ = run_command("incoming desk --key well --from 101")
    wait(5s)
    _ = run_command("incoming desk --key help --from 100")
    wait(5m)
    sent = process.stderr().lines().filter_map(line => line.cut_text("paged staff: ").1).join(", ")
    expect sent == "UNRESOLVED, HELP NEEDED" and pages().size == 3
  })
}

test "a request for help that fits no case is in the log, and so is its page" {
  with_machine(() => {
    enroll([person("1", "1", from: "12:00", to: "13:00")])
    process = start_worker()
    _ = run_command("incoming desk --key help --from 1")
    wait(5s)
    expect process.stderr().lines() is [asked, paged]
      and asked.ends_with(" 1 called in to ask for help, which fits no case")
      and paged.ends_with(
        " paged staff: HELP NEEDED: 1 called in to ask for help, Mar 1 09:00:01, #1"
      )
  })
}

test "callers who ring at the same time all reach staff, once each" {
  with_machine(() => {
    _ = start_worker()
    _ = simulate(only: [], () => {
      tasks.map_index(3, caller => run_command("incoming desk --key help --from {caller}"))
    })

    wait(5s)
    expect pages().map(text => copy text.words().list()[2]).sorted() == ["0", "1", "2"]
  })
}

// ## Good news after an alarm

// The first run of the pager for a's `topic` fails or is slow, and a calls in well 2 seconds into
// it. Either way, that page gets through about 8 seconds later.
fn call_in_well_during_alarm(topic: Str) -> HostProcess {
  first_try = each(Script { code: 1 }, Script { steps: [:read_to_end, :sleep(10s)] })
  Exec.register_once("page", first_try, ["--topic={topic}"])
  if topic == "help" { Exec.register_once("dial", answer_after(0s, 9)) }
  enroll([person("a", "1", ["8"])])
  process = start_worker(pace: :brisk)
  wait(1.5s)
  _ = run_command(well_from_a)
  process
}

test "good news waits for its case's alarm, and then goes at once, even in a drain" {
  (topic, alarm) = each(("unresolved", "UNRESOLVED"), ("help", "HELP NEEDED"))
  with_machine(() => {
    process = call_in_well_during_alarm(topic)
    wait(1s)
    expect status_lines()[3] == "Pages not yet sent: 2"
    if each(false, true) { process.signal(:term) }
    wait(6.5s)
    expect not headlines().has("FOUND WELL: a (a)")
    wait(1s)
    expect topics_sent(process).filter(sent => sent != "WORKER") == [copy alarm, "FOUND WELL"]
  })
}

test "help doesn't wait for good news that's waiting, which then never goes" {
  with_machine(() => {
    process = call_in_well_during_alarm("unresolved")
    wait(1s)
    _ = run_command(help_from_a)
    wait(100ms)
    expect topics_sent(process) == ["HELP NEEDED"]
    wait(1m)
    expect topics_sent(process) == ["HELP NEEDED", "UNRESOLVED"]
    expect not headlines().has("FOUND WELL: a (a)")
  })
}

test "good news waits for no reminder or other case's page, and no other page waits for it" {
  (hanging, other) = each(("found_well", "UNRESOLVED"), ("unresolved", "FOUND WELL"))
  with_machine(() => {
    enroll(crowd(5))
    process = start_worker(pace: :brisk)
    Exec.register("page", Script { steps: [:read_to_end, :sleep(24h)] }, ["--topic={hanging}"])
    wait(2s)
    enroll(crowd(5, first: 10))
    for number in 0..5 { _ = run_command("incoming desk --key well --from {number}") }
    wait(100ms)
    enroll([person("20", "20")])
    wait(100ms)
    sent = topics_sent(process)[5..]
    expect sent == List.filled(if hanging == "found_well" { 6 } else { 5 }, copy other)
  })
}

test "good news that was stopped by a request for help doesn't put off the next" {
  with_machine(() => {
    Exec.register_once("page", Script { steps: [:sleep(20s)] }, ["--topic=found_well"])
    Exec.register("page", Script {}, ["--topic=help"])
    process = hand_a_to_staff()
    _ = run_command(well_from_a)
    wait(100ms)
    process.signal(:stop)
    for command in [help_from_a, well_from_a] { _ = run_command(command) }
    process.signal(:cont)
    wait(1s)
    expect topics_sent(process) == ["UNRESOLVED", "HELP NEEDED", "FOUND WELL"]
  })
}

// ## Three neighbors

// a has a contact at 8, and b has one at 9. b and c share the number 2.
fn enroll_with_shared_phone() {
  enroll([all_day("a", "1", ["8"]), all_day("b", "2", ["9"]), all_day("c", "2")])
}

fn outcomes() -> List<cases.Outcome?> { saved_cases().map(case => case.outcome) }

fn press_1_and_wait(time: Duration) -> Script {
  Script { steps: [:stdout("human\nkey 1\n"), :sleep(time)] }
}

test "a 1 on a call that's hung up or fails is only a try, and the history says why" {
  (first_call, why) = each(
    (press_1_and_wait(4s), "the worker hung up"),
    (Script { ..press_1_and_wait(4s), ignores_signals: true }, "the worker hung up"),
    (Script { ..press_1_and_wait(0s), code: 1 }, "the dialer failed"),
  )
  with_machine(() => {
    Exec.register_once("dial", first_call, ["--number=1"])
    enroll_with_shared_phone()
    _ = start_worker("--call-time 2s --tries 2 --retry-after 1s")
    wait(30s)
    expect calls_made(saved_cases()[0]).map(call => call.callee.phone) == ["1", "1", "8"]
    expect outcomes().all(outcome => outcome == :with_staff(:nobody_confirmed))
    expect pages().filter(text => text.contains("a (a)")) is [text]
      and text.starts_with("UNRESOLVED")
      and text.contains("a person answered, 1 was pressed, {why}, so the 1 doesn't count\n")
  })
}

test "a 1 only counts in a drain if its call ends by itself in time" {
  is_in_time = each(false, true)
  with_machine(() => {
    Exec.register("dial", press_1_and_wait(if is_in_time { 1.5s } else { 4s }), ["--number=1"])
    enroll_with_shared_phone()
    process = start_worker("--drain-time 1s")
    process.signal(:term)
    expect process.wait_for_exit(10s) == 0
    expect outcomes()[0] == if is_in_time { :confirmed } else { :with_staff(:drained) }
    expect headlines().has("UNRESOLVED: a (a)") == not is_in_time
    expect not headlines().has("FOUND WELL: a (a)")
  })
}

test "an id confirms from that person's own number, or a contact's that hasn't been rung" {
  with_machine(() => {
    enroll_with_shared_phone()
    _ = start_worker()
    _ = run_command("incoming desk --key well --person b --from {each(2, 9)}")
    wait(1s)
    expect outcomes() == [none, :confirmed, none]
  })
}

test "an id from any other number, or none, confirms nobody and is logged" {
  from = each("--from 1", "--from 8", "--from 7", "")
  with_machine(() => {
    enroll_with_shared_phone()
    process = start_worker()
    expect run_command("incoming desk --key well --person b {from}") == CommandResult {}
    wait(1s)
    expect outcomes() == [none, none, none] and pages().is_empty()
    expect process.stderr()
      .contains("called in about b to say that all is well, which fits no case")
  })
}

test "a page for help names both the person whose id was given and the one whose phone it was" {
  with_machine(() => {
    enroll_with_shared_phone()
    _ = start_worker("--tries 1")
    _ = run_command("incoming desk --key help --from 1 --person b")
    wait(5s)
    expect outcomes() == [none, :with_staff(:help), none]
    expect pages() is [text] and text == """
      HELP NEEDED: b (b), 2, due 2027-03-01, #2
        contacts: c9 9
        may concern a (a), 1: the call came from their phone
          contacts: c8 8
        Mar 1 09:00:00 called b 2: still on the line
        Mar 1 09:00:01 1 called in about b to ask for help
        Mar 1 09:00:01 handed to staff: help was asked for

      """
    wait(30s)
    expect numbers_rung().contains("8")
  })
}

test "that page names whose phone it was even after a crash and a withdrawal, and later ones don't" {
  with_machine(() => {
    Exec.register_once("page", Script { steps: [:read_to_end], code: 1 })
    enroll_with_shared_phone()
    first = start_worker()
    _ = run_command("incoming desk --key help --from 1 --person b")
    wait(1s)
    first.signal(:kill)
    post([withdraw("a")])
    _ = start_worker()
    for key in ["well", "help"] {
      wait(2s)
      _ = run_command("incoming desk --key {key} --from 9 --person b")
    }

    wait(2s)
    expect pages().map(text => text.contains("a (a), 1")) == [true, true, false, false]
  })
}

fn topics_sent(process: HostProcess) -> List<Text> {
  process.stderr().lines().filter_map(line => {
    line.cut_text("paged staff: ").1.map(page => copy page.cut(':').0)
  })
}

test "help from a shared phone holds back older good news, but not a later call's" {
  first_try =
    each(Script { steps: [:read_to_end], code: 1 }, Script { steps: [:read_to_end, :sleep(20s)] })
  with_machine(() => {
    Exec.register_once("page", first_try, ["--topic=found_well"])
    enroll_with_shared_phone()
    process = start_worker("--tries 1")
    wait(2m)
    _ = run_command("incoming desk --key well --from 2 --person b")
    wait(5s)
    _ = run_command("incoming desk --key help --from 2")
    wait(1m)
    expect topics_sent(process)[3..] == ["HELP NEEDED"]

    _ = run_command("incoming desk --key well --from 2 --person b")
    wait(1m)
    expect topics_sent(process)[3..] == ["HELP NEEDED", "FOUND WELL"]
    expect outcomes().all(outcome => outcome == :with_staff(:nobody_confirmed))
  })
}

test "older good news that's being sent doesn't pass for a later call's that's read with the help" {
  with_machine(() => {
    Exec.register_once("page", Script { steps: [:read_to_end, :sleep(20s)] }, [
      "--topic=found_well",
    ])
    enroll_with_shared_phone()
    process = start_worker("--tries 1")
    wait(2m)
    _ = run_command("incoming desk --key well --from 2 --person b")
    wait(1s)
    process.signal(:stop)
    for call in ["help --from 2", "well --from 9"] {
      _ = run_command("incoming desk --key {call}")
      wait(1s)
    }

    process.signal(:cont)
    wait(1m)
    expect topics_sent(process)[3..] == ["HELP NEEDED", "FOUND WELL"]
    expect pages().last() is some(text) and text.contains("9 called in to say that all is well")
  })
}

test "a request for help that's read late doesn't hold back the good news that came after it" {
  with_machine(() => {
    Exec.register_once("page", Script { steps: [:read_to_end], code: 1 }, ["--topic=found_well"])
    enroll_with_shared_phone()
    process = start_worker("--tries 1")
    wait(2m)
    help = inbox.Message {
      at: Clock.now(),
      content: :incoming(IncomingCall { key: :help, from: "2" }),
    }

    wait(1s)
    _ = run_command("incoming desk --key well --from 2 --person b")
    wait(1s)
    write_file("desk/inbox/0.json", json.encode(help))
    wait(1m)
    expect topics_sent(process)[3..] == ["HELP NEEDED", "FOUND WELL"]
  })
}

test "a clock that's set back doesn't make older good news pass for later news" {
  with_machine(() => {
    Exec.register_once("page", Script { steps: [:read_to_end], code: 1 }, ["--topic=found_well"])
    enroll_with_shared_phone()
    process = start_worker("--tries 1")
    wait(2m)
    _ = run_command("incoming desk --key well --from 2 --person b")
    wait(1s)
    move_clock(-1m)
    _ = run_command("incoming desk --key help --from 2")
    wait(2m)
    expect topics_sent(process)[3..] == ["HELP NEEDED"]
  })
}

test "someone whose absence is taken back is called once, unless their hours have ended" {
  is_in_hours = each(true, false)
  with_machine(() => {
    home = person("1", "1")
    when_rung("1", [:sleep(5s), :stdout("human\nkey 1\n")])
    enroll([always_away(home)])
    _ = start_worker()
    move_clock(if is_in_hours { 55m } else { 1h })
    for _ in 0..3 {
      enroll([copy home])
      wait(1s)
      expect numbers_rung() == if is_in_hours { "1" } else { "" }
      wait(3s)
    }

    confirmed = if is_in_hours { 1 } else { 0 }
    expect run_command("status desk").stdout
      .contains("0 with staff, 0 open, {confirmed} confirmed, 1 excused")
  })
}

test "an absence that's taken back, and mistyped ids, count the same if no worker was running" {
  with_machine(() => {
    a = all_day("a", "1", ["8"])
    for people in [[always_away(a), all_day("b", "2", ["9"]), all_day("c", "2")][..], [copy a]] {
      expect send_requests(people.map(who => Request.enroll(who)))
        == CommandResult { stderr: "reassure: {no_worker}\n" }
      wait(1s)
    }

    for call in ["well --from 1", "well", "help --from 1"] {
      expect run_command("incoming desk --key {call} --person b")
        == CommandResult { exit_code: 3, stderr: "reassure: {no_worker}\n" }
      wait(1s)
    }

    process = start_worker()
    expect outcomes() == [:excused(:away), :with_staff(:help), none, none]
    expect numbers_rung() == "2 1" and not process.stderr().contains("confirmed")
    expect pages() is [text] and text.contains("a (a), 1: the call came from their phone")
  })
}

// ## Country codes

test "a country code is one to three digits, and doesn't begin with 0" {
  code = each("+1", "044", "1234", "uk", "0", "-1", "''", "' 1'", "٤")
  with_machine(() => {
    expect send_requests([:enroll(all_day("a", "5550151", ["+442079460000"]))])
      == CommandResult { stderr: "reassure: {no_worker}\n" }
    result = run_command("run desk --dialer true --pager true --country-code {code}")
    expect result.exit_code == 2 and result.stdout == "" and result.stderr.contains("country-code")

    other = run_command("run desk --dialer true --pager true --country-code 353 --retry-after 0s")
    expect other.exit_code == 2 and other.stdout == "" and other.stderr.contains("retry-after")
    expect run_command("incoming desk --key well --from +15550151")
      == CommandResult { exit_code: 3, stderr: "reassure: {no_worker}\n" }
  })
}

test "the dialer gets full forms, and staff see numbers as they were enrolled" {
  with_machine(() => {
    enroll([all_day("a", "5550151", ["5550161", "+442079460000"])])
    process = start_worker("--country-code 1 --tries 1")
    wait(2m)
    expect numbers_rung() == "+15550151 +15550161 +442079460000"
    expect headlines() == ["UNRESOLVED: a (a)"]
    for text in [pages()[0], run_command("status desk").stdout, process.stderr()] {
      expect text.contains(" 5550151") and text.contains(" 5550161") and not text.contains("+1")
    }
  })
}

test "a number that's spelled two ways is rung on one line at a time, unless there's no code" {
  (option, at_first, in_all) = each(
    ("--country-code 1", "+15550151", "+15550151 +15550151"),
    ("", "5550151 +15550151", "5550151 +15550151"),
  )
  with_machine(() => {
    enroll([all_day("a", "5550151"), all_day("b", "+15550151")])
    _ = start_worker(option)
    wait(28s)
    expect numbers_rung() == at_first
    wait(2s)
    expect numbers_rung() == in_all
  })
}

fn call_in(options: Str) {
  _ = run_command("incoming desk {options}")
  wait(2s)
}

test "a caller is matched whichever side has the country code, and is shown as they came in" {
  with_machine(() => {
    enroll([all_day("a", "5550151"), all_day("b", "+15550152")])
    _ = start_worker("--country-code 1")
    wait(1m)
    call_in("--key well --from +15550151")
    expect outcomes() == [:confirmed, none]
    call_in("--key well --from 5550152")
    expect outcomes() == [:confirmed, :confirmed]
    for from in ["+15550151", "5550152"] {
      expect run_command("status desk").stdout.contains(" {from} called in to say that all is well")
    }
  })
}

test "an id only confirms from a number with the full form of their own or a contact's" {
  with_machine(() => {
    enroll([all_day("a", "5550151", ["5550161"])])
    _ = start_worker("--country-code 1")
    for from in ["+445550151", "15550151", "anonymous"] {
      call_in("--key well --person a --from {from}")
      expect outcomes() == [none]
    }

    call_in("--key well --person a --from +15550161")
    expect outcomes() == [:confirmed] and numbers_rung() == "+15550151"
  })
}

const from_phone_of_a = "may concern a (a), 5550151: the call came from their phone\n"

test "help from a number with the country code names the owner of the phone" {
  gives_id = each(false, true)
  with_machine(() => {
    enroll([all_day("a", "5550151"), all_day("b", "5550152")])
    _ = start_worker("--country-code 1")
    call_in("--key help --from +15550151 {if gives_id { "--person b" } else { "" }}")
    if gives_id {
      expect outcomes() == [none, :with_staff(:help)] and headlines() == ["HELP NEEDED: b (b)"]
      expect pages()[0].contains(from_phone_of_a)
    } else {
      expect outcomes() == [:with_staff(:help), none] and headlines() == ["HELP NEEDED: a (a)"]
    }
  })
}

test "help that fits no case says whose phone it was, in status too, and after the code is dropped" {
  with_machine(() => {
    enroll([all_day("a", "5550151"), all_day("b", "5550152", ["+15550151"])])
    first = start_worker("--country-code 1")
    call_in("--key help --from +15550151 --person nobody")
    first.signal(:kill)
    _ = start_worker("--remind-after 2s")
    wait(2s)
    expect pages() is [_, _]
    for text in pages() + [run_command("status desk").stdout] {
      expect text.contains(from_phone_of_a) and text.contains("may concern b (b), 5550152\n")
    }
  })
}

test "a leading 0 gives way to the country code" {
  with_machine(() => {
    enroll([all_day("a", "02079460001")])
    _ = start_worker("--country-code 44")
    call_in("--key well --from +442079460001")
    expect numbers_rung() == "+442079460001" and outcomes() == [:confirmed]
  })
}

test "a new country code applies to an open case, and to a call that came while no worker ran" {
  with_machine(() => {
    enroll([all_day("a", "5550151")])
    first = start_worker()
    wait(1m)
    call_in("--key well --from +15550151")
    expect numbers_rung() == "5550151" and outcomes() == [none]

    first.signal(:kill)
    call_in("--key well --from +15550151")
    _ = start_worker("--country-code 1")
    expect outcomes() == [:confirmed]
  })
}

test "an open case is dialed and matched by the running worker's code, if it's changed or dropped" {
  (option, number) = each(("--country-code 44", "+445550151"), ("", "5550151"))
  with_machine(() => {
    enroll([all_day("a", "5550151")])
    start_worker("--country-code 1").signal(:kill)
    _ = start_worker("--retry-after 1ms {option}")
    call_in("--key well --from +15550151")
    expect numbers_rung() == "+15550151 {number}" and outcomes() == [none]
    call_in("--key well --from {number}")
    expect outcomes() == [:confirmed]
  })
}

test "a contact who's listed both ways is called once, unless there's no code" {
  (option, rung) = each(("--country-code 1", "+15 +16 +17"), ("", "5 6 +16 7"))
  with_machine(() => {
    enroll([all_day("a", "5", ["6", "+16", "7"])])
    _ = start_worker("--tries 1 {option}")
    wait(3m)
    expect numbers_rung() == rung and headlines() == ["UNRESOLVED: a (a)"]
  })
}

test "a contact can call back with the country code, even if they were rung before it was added" {
  is_restarted = each(false, true)
  with_machine(() => {
    enroll([all_day("a", "5", ["6", "7"])])
    first = start_worker("--tries 1 {if is_restarted { "" } else { "--country-code 1" }}")
    wait(40s)
    if is_restarted {
      first.signal(:kill)
      _ = start_worker("--tries 1 --country-code 1")
    }

    call_in("--key well --from +16")
    expect numbers_rung() == if is_restarted { "5 6 +17" } else { "+15 +16" }
    expect outcomes() == [:confirmed]
  })
}

// ## Numbers that change during a call

fn answer_after(time: Duration, key: Int) -> Script {
  Script { steps: [:sleep(time), :stdout("human\nkey {key}\n")] }
}

test "a 1 from a contact who was removed during the call confirms nobody, but a 9 counts" {
  key = each(1, 9)
  with_machine(() => {
    Exec.register("dial", answer_after(10s, key), ["--number=8"])
    enroll([person("a", "1", ["8"])])
    _ = start_worker("--tries 1")
    wait(35s)
    enroll([person("a", "1", ["9"])])
    wait(1m)
    if key == 1 {
      expect numbers_rung() == "1 8 9" and headlines() == ["UNRESOLVED: a (a)"]
      expect pages()[0].contains(
        "called c8 8: a person answered, 1 was pressed, the number had been removed, "
          + "so the 1 doesn't count\n"
      )
    } else {
      expect numbers_rung() == "1 8" and headlines() == ["HELP NEEDED: a (a)"]
    }
  })
}

test "a 1 at a number that has been corrected is only a try, even if both are noticed at once" {
  is_paused = each(false, true)
  with_machine(() => {
    Exec.register("dial", answer_after(10s, 1), ["--number=1"])
    enroll([person("a", "1", ["8"])])
    process = start_worker("--tries 2 --retry-after 1s")
    if is_paused { process.signal(:stop) }
    enroll([person("a", "2", ["8"])])
    wait(15s)
    if is_paused { process.signal(:cont) }
    wait(5s)
    expect outcomes() == [none] and numbers_rung() == "1 2"
    wait(30s)
    expect numbers_rung() == "1 2 8"
  })
}

test "a 1 still counts if the number was only spelled another way during the call" {
  with_machine(() => {
    Exec.register("dial", answer_after(10s, 1), ["--number=+15550151"])
    enroll([person("a", "5550151", ["8"])])
    _ = start_worker("--tries 1 --country-code 1")
    enroll([person("a", "+15550151", ["8"])])
    wait(15s)
    expect outcomes() == [:confirmed]
  })
}

test "a 1 from a removed number isn't paged as good news of a case that staff have" {
  with_machine(() => {
    Exec.register("dial", answer_after(10s, 1), ["--number=1"])
    enroll([person("a", "1", ["8"])])
    move_clock(59m + 56s)
    _ = start_worker("--search-time 1s")
    wait(5s)
    enroll([person("a", "2", ["8"])])
    wait(1m)
    expect headlines() == ["UNRESOLVED: a (a)"]
  })
}

// ## A clock that goes back to an earlier day

// Sets the clock, and gives a worker a second to notice.
fn set_clock(time: Str, day: Int = 1) {
  move_clock(samples.at(time, day) - Clock.now())
  wait(1s)
}

// a confirms on day 1, and the worker runs on into day 2.
fn confirm_and_run_until(time: Str) -> HostProcess {
  Exec.register_once("dial", answer_after(0s, 1))
  enroll([person("a", "1", ["8"])])
  process = start_worker("--tries 1")
  set_clock(time, 2)
  process
}

test "when a clock that was a day fast is put right, the day's call is made once more" {
  is_between_runs = each(false, true)
  with_machine(() => {
    var process = confirm_and_run_until("08:00")
    if is_between_runs { process.signal(:kill) }
    set_clock("08:00")
    if is_between_runs { process = start_worker("--tries 1") }
    expect numbers_rung() == "1"
    set_clock("09:00")
    expect numbers_rung() == "1 1"
    wait(2m)
    expect numbers_rung() == "1 1 8" and headlines() == ["UNRESOLVED: a (a)"]

    process.signal(:kill)
    _ = start_worker("--tries 1")
    expect outcomes() == [:confirmed, :with_staff(:nobody_confirmed)]
    set_clock("09:00", 2)
    expect numbers_rung() == "1 1 8 1"
  })
}

test "a call that waits after the clock has gone back a day counts for that day's new case" {
  with_machine(() => {
    confirm_and_run_until("08:00").signal(:kill)
    set_clock("09:30")
    _ = run_command("incoming desk --key well --from 1")
    _ = start_worker("--tries 1")
    expect numbers_rung() == "1" and outcomes() == [:confirmed, :confirmed]
  })
}

test "a waiting message shows that the clock has gone back, even if no worker saw the later day" {
  had_case = each(true, false)
  with_machine(() => {
    enroll([person("a", "1", ["8"])])
    if had_case {
      Exec.register_once("dial", answer_after(0s, 1))
      start_worker().signal(:kill)
    }

    set_clock("07:00", 2)
    for _ in 0..2 { enroll([person("a", "1", ["8"])]) }
    set_clock("09:30")
    _ = start_worker("--tries 1")
    wait(5m)
    expect numbers_rung() == if had_case { "1 1 8" } else { "1 8" }
    expect headlines() == ["UNRESOLVED: a (a)"]
  })
}

test "a message that was on its way at midnight isn't taken for a clock that has gone back" {
  with_machine(() => {
    when_rung("1", [:stdout("human\nkey 1\n")])
    enroll([all_day("a", "1")])
    _ = start_worker()
    set_clock("23:58")
    late = inbox.Message { at: Clock.now(), content: :requests([]) }
    wait(3m)
    write_file("desk/inbox/{late.at.sort_key()}-0.json", json.encode(late))
    wait(1m)
    expect numbers_rung() == "1 1" and outcomes() == [:confirmed, :confirmed]
  })
}

test "a clock that's set back past midnight brings no call for hours that have ended" {
  with_machine(() => {
    _ = confirm_and_run_until("00:01")
    set_clock("23:58")
    wait(5m)
    set_clock("08:59", 2)
    expect numbers_rung() == "1" and pages().is_empty()
    set_clock("09:00", 2)
    expect numbers_rung() == "1 1"
  })
}

test "someone whose hours have ended on the corrected day is due on it, if a later day's had begun" {
  (time, rung, reason) =
    each(("10:30", "1 1 1 8", "everyone was tried"), ("15:00", "1 1", "time ran out"))
  with_machine(() => {
    for _ in 0..2 { Exec.register_once("dial", answer_after(0s, 1)) }
    when_rung("1", [])
    enroll([person("a", "1", ["8"])])
    _ = start_worker("--tries 1")
    set_clock("09:00", 2)
    set_clock(time)
    expect numbers_rung() == rung
    wait(1m)
    expect numbers_rung() == rung
      and pages() is [text]
      and text.starts_with("UNRESOLVED: a (a), 1, due 2027-03-01")
      and text.contains("handed to staff: {reason}")
  })
}

test "a start at an earlier time of the same date makes nobody due again" {
  with_machine(() => {
    Exec.register_once("dial", answer_after(0s, 1))
    enroll([person("a", "1", ["8"])])
    start_worker("--tries 1").signal(:kill)
    set_clock("08:00")
    _ = start_worker("--tries 1")
    for (time, day) in [("09:00", 1), ("11:00", 1), ("08:59", 2)] { set_clock(time, day) }
    expect numbers_rung() == "1" and pages().is_empty()
    set_clock("09:00", 2)
    expect numbers_rung() == "1 1"
  })
}

// ## Calling on time

fn saved_cases() -> List<Case> {
  saved = read_file_bytes("desk/state") else panic("the worker has saved")
  state = bytes.try_decode<store.State>(saved) else panic("the state reads back")
  state.desk.cases
}

// A call that has ended. `id` is whom it was about.
data Made { id: Text, callee: calls.Callee, from: Moment, to: Moment }

fn calls_made(case: Case) -> List<Made> {
  case.history.filter_map(entry => {
    :called(call, _) = entry.event else return none
    Made { id: case.person.id, callee: call.callee, from: call.started, to: entry.at }
  })
}

// Everyone has a line. Their first calls end `apart`, and their retries ring for 20 seconds.
fn check_retries_are_prompt(people: Int, apart: Duration, hours_end: Str, answer: Str) {
  sim.set_max_delay(0ms)
  for number in 0..people {
    first = Script { steps: [:sleep(1s + apart * number), :stdout("no-answer\n")] }
    Exec.register_once("dial", first, ["--number={number}"])
    when_rung("{number}", [:sleep(20s), :stdout(answer)])
    enroll([person("{number}", "{number}", from: "00:00", to: hours_end)])
  }

  _ = start_worker("--lines {people} --tries 2 --retry-after 2s")
  wait(1s)
  set_disk_fault(:slow(10ms))  // Otherwise it would take no time to start a retry.
  wait(50s)
  expect saved_cases().size == people
  for case in saved_cases() {
    expect calls_made(case) is [first, retry] and 2s <= retry.from - first.to < 2.2s
  }
}

test "four calls that ring out together are all retried on time" {
  with_machine(() => check_retries_are_prompt(4, 3ms, "23:59", "no-answer\n"))
}

test "nobody loses a retry near the end of their hours, and staff see both calls" {
  with_machine(() => {
    check_retries_are_prompt(4, 3ms, "09:00:12", "no-answer\n")
    expect pages().size == 4
    expect pages().all(text => text.starts_with("UNRESOLVED") and text.count("no answer") == 2)
  })
}

test "people who confirm on a retry near the end of their hours don't go to staff" {
  with_machine(() => {
    check_retries_are_prompt(4, 3ms, "09:00:12", "human\nkey 1\n")
    expect saved_cases().all(case => case.outcome == :confirmed) and pages().is_empty()
  })
}

test "two retries are on time however closely they come due" {
  apart = each(0ms, 1ms, 2ms, 5ms, 10ms, 20ms, 50ms)
  with_machine(() => check_retries_are_prompt(2, apart, "23:59", "no-answer\n"))
}

test "a contact is called as soon as a retry that's waiting for its number no longer fits" {
  first = each(
    Enrollment { ..ada(), hours: samples.hours("09:00", "09:00:40") },
    Enrollment { ..ada(), routines: [samples.routine("09:00:40", "10:00")] },
  )
  with_machine(() => {
    enroll([copy first, neighbor("Bo", "100")])
    _ = start_worker("--retry-after 5s")
    wait(38s)
    expect numbers_rung() == "100 100"
    wait(1.5s)
    expect numbers_rung() == "100 100 101"
  })
}

test "a retry is on time if the clock is set forward to it" {
  with_machine(() => {
    enroll([ada()])
    _ = start_worker()
    wait(40s)
    move_clock(10m)
    wait(1s)
    expect numbers_rung() == "100 100"
  })
}

test "a retry that came due while the worker was down is made, though the hours are nearly over" {
  with_machine(() => {
    enroll([ada()])
    start_worker().signal(:kill)
    move_clock(55m)
    _ = start_worker()
    expect numbers_rung() == "100 100"
  })
}

type Seconds = Int where 0 <= it <= 150
type Minutes = Int where 0 <= it <= 55

// The first call rings until it's hung up, which is within three minutes.
test "whenever the worker crashes, and for however long, the retry is neither early nor put off" (
  uptime: Seconds,
  outage: Minutes,
) {
  with_machine(() => {
    Exec.register_once("dial", Script { steps: [:sleep(24h)] })
    enroll([ada()])
    first = start_worker()
    wait(1s * uptime)
    first.signal(:kill)
    move_clock(1m * outage)
    _ = start_worker()

    elapsed = 1s * uptime + 1m * outage
    due = min(1s * uptime, 2m) + 10m
    if elapsed < due - 5s {
      move_clock(due - 5s - elapsed)
      wait(1s)
      expect numbers_rung() == "100"
    }

    move_clock(max(13m - max(elapsed, due), 0s))
    wait(1s)
    expect numbers_rung() == "100 100"
  })
}

// ## Generated mornings

type Few = Int where 1 <= it <= 4
type Ring = Int where 0 <= it <= 8000  // in milliseconds

// Someone with one routine and one contact. Their times are in seconds. Numbers are often shared.
data Resident {
  phone: Few,
  contact: Few,
  begins: Few,
  before_routine: Few,
  routine: Few,
  hours: Few,
}

type Residents = List<Resident> where 2 <= it.size <= 5

fn Resident.hours_span(self) -> Span {
  from = samples.at("09:00:01") + 1s * @begins
  Span { from, to: from + 3s * @hours }
}

fn Resident.routine_span(self) -> Span {
  from = @hours_span().from + 2s * @before_routine
  Span { from, to: from + 1s * @routine }
}

fn Resident.enrollment(self, id: Int) -> Enrollment {
  routine = Routine {
    from: time.time_of_day(@routine_span().from),
    to: time.time_of_day(@routine_span().to),
  }

  hours = Hours {
    from: time.time_of_day(@hours_span().from),
    to: time.time_of_day(@hours_span().to),
  }

  Enrollment { ..person("{id}", "{@phone}", ["{@contact}"]), hours, routines: [routine] }
}

// A plain model of a search in which nobody answers, with 3 tries that are 2 seconds apart. Returns
// the number that's due to be rung at `now`, after the calls in `past`.
fn Resident.number_due(self, past: [Made], now: Moment) -> Text? {
  if past.any(call => call.to > now or call.callee.role is :contact) { return none }
  var next = max(now, past.last().map(call => call.to + 2s) else @hours_span().from)
  if @routine_span().from <= next < @routine_span().to { next = @routine_span().to }
  if past.size == 3 or (past.size > 0 and next >= @hours_span().to) { return "{@contact}" }
  if next == now { "{@phone}" } else { none }
}

test "no call starts early, or waits a second while a line and its number are free" (
  residents: Residents,
  lines: Few,
  rings: [Ring; 4],
) {
  with_machine(() => {
    for place, ring in rings { when_rung("{place + 1}", [:sleep(1ms * ring)]) }
    enroll(List.filled_by(residents.size, id => residents[id].enrollment(id)))
    _ = start_worker("--lines {lines} --retry-after 2s")
    while saved_cases().count(case => not case.is_open()) < residents.size {
      set_disk_fault(:slow(1ms * Sim.below(50)))
      wait(1s)
    }

    made = saved_cases().flat_map(calls_made)
    for id, resident in residents {
      own = made.filter(call => call.id == "{id}")
      expect own.last()?.callee.role == :contact

      var now = resident.hours_span().from
      for count, call in own {
        expect resident.number_due(own[..count], call.from) == call.callee.phone

        var idle = 0s
        while now < call.from {
          busy = made.filter(other => other.from <= now < other.to)
          is_idle = busy.size < lines
            and resident.number_due(own[..count], now) is some(number)
            and not busy.any(other => other.callee.phone == number)
          idle = if is_idle { idle + 100ms } else { 0s }
          expect idle < 1s
          now += 100ms
        }
      }
    }
  })
}

// ## Generated weeks

// What the office sends in the morning, while no worker is running.
type OfficeNews = nothing | enrolls | away_today | withdraws

type Shift = works | crashes_on_the_call | drains_on_the_call | never_starts
data Day { news: OfficeNews, shift: Shift, answers: Bool }
type Week = List<Day> where 2 <= it.size <= 6

// Runs from 09:00 until 09:00 the next day. Person 1's hours are from 12:00 to 13:00.
fn Day.live(self, day: Int) {
  match @news {
    :nothing => {}
    :enrolls => enroll([person("1", "1", from: "12:00", to: "13:00")])
    :away_today => post([away("1", day, day)])
    :withdraws => post([withdraw("1")])
  }

  if @shift is :never_starts { return move_clock(24h) }
  Exec.scripts.clear()
  when_rung("1", [
    :sleep(10s),
    :stdout(if @answers { "human\nkey 1\n" } else { "machine\nkey 1\n" }),
  ])
  var process = start_worker("--tries 1")
  move_clock(3h)
  wait(2s)
  if @shift is :drains_on_the_call { process.signal(:term) }
  if @shift is :crashes_on_the_call {
    process.signal(:kill)
    process = start_worker("--tries 1")
  }

  wait(12s)
  process.signal(:kill)
  move_clock(21h)
}

fn staff_were_handed(date: Str) -> Bool {
  pages().any(text => {
    first = text.cut_text("UNRESOLVED: 1 (1), 1, due ").1 else return false
    last = text.cut_text("no calls were made through ").1 else first
    first.first_bytes(10) <= date <= last.first_bytes(10)
  })
}

test "each day that someone is due, they confirm or staff are told, through outages and crashes" (
  week: Week,
) {
  days = week + [Day { news: :nothing, shift: :works, answers: true }]
  with_machine(() => {
    enroll([person("1", "1", from: "12:00", to: "13:00")])
    var rings = List<Int>()
    for place, day in days {
      wait(1s)
      day.live(place + 1)
      rings.push(numbers_rung().count("1") - rings.sum())
    }

    var is_enrolled = true
    for place, day in days {
      if day.news is :enrolls | :withdraws { is_enrolled = day.news is :enrolls }
      is_due = is_enrolled and day.news is not :away_today
      is_with_staff = staff_were_handed("{samples.march(place + 1)}")
      if day.shift is not :never_starts {
        confirms = day.answers and day.shift is not :crashes_on_the_call
        expect rings[place] == if is_due { 1 } else { 0 }
        expect is_with_staff == (is_due and not confirms)
      } else if is_due {
        expect is_with_staff
      }
    }
  })
}

// ## Draining

test "a drain lets calls finish, starts no more, and hands everyone else to staff" {
  with_machine(() => {
    when_rung("100", [:sleep(10s), :stdout("human\nkey 1\n")])
    late = Enrollment { ..neighbor("Flo", "400"), hours: samples.hours("17:00", "18:00") }
    enroll([ada(), neighbor("Bo", "200"), neighbor("Eve", "300"), late])
    process = start_worker()
    process.signal(each(:term, :int, :hup))
    wait(2s)
    expect headlines() == ["UNRESOLVED: Eve (Eve)", "WORKER: stopping"]
    expect pages()[1].ends_with("\n  due today at 17:00: Flo (Flo), 400\n")

    expect process.wait_for_exit(25s) == 0
    expect numbers_rung() == "100 200" and process.stderr().contains("ada: confirmed")
    expect pages() is [_, _, bo]
      and bo.contains("called Bo 200: the worker hung up")
      and bo.contains("handed to staff: the worker was stopped")

    // The next run leaves those cases with staff.
    _ = start_worker()
    wait(5m)
    expect numbers_rung() == "100 200" and pages().size == 4 and shared_lists() == ["#3"]
  })
}

test "a worker that always has a call due still drains at a signal" {
  with_machine(() => {
    for number in 0..4 {
      when_rung("{number}", [:sleep(7ms * number)])
      enroll([person("{number}", "{number}")])
    }

    set_disk_fault(:slow(10ms))
    process = start_worker("--lines 4 --tries 9999 --retry-after 1ms")
    process.signal(:term)
    expect process.wait_for_exit(5s) == 0
    expect saved_cases().count(case => case.outcome == :with_staff(:drained)) == 4
  })
}

test "help that's asked for during a drain still reaches staff" {
  with_machine(() => {
    when_rung("100", [:sleep(10s), :stdout("human\nkey 9\n")])
    enroll([ada()])
    process = start_worker()
    process.signal(:term)
    wait(1s)
    expect run_command("incoming desk --key help --from 999").exit_code == 3
    expect process.wait_for_exit(1m) == 0
    expect headlines()[1..]
      == ["HELP NEEDED: 999 called in to ask for help", "HELP NEEDED: Ada (ada)"]
  })
}

test "a drain that can't reach staff says so, and the next run sends the pages" {
  with_machine(() => {
    Exec.register("page", Script { code: 1 }, ["--topic=unresolved"])
    enroll([ada()])
    process = start_worker()
    process.signal(:term)
    expect process.wait_for_exit(90s) == 1
    expect process.stderr().contains("NOT SENT: UNRESOLVED: Ada (ada)")

    Exec.scripts.clear()
    next = start_worker()
    wait(5s)
    expect next.stderr().contains("ada: paged staff: UNRESOLVED")
  })
}

// ## Status

test "status shows each case, whether or not the worker is running" {
  with_machine(() => {
    expect run_command("status desk").exit_code == 1
    post([:enroll(ada()), away("ada", 1, 1), :enroll(neighbor("Bo", "200"))])
    process = start_worker()
    expect run_command("status desk").stdout == """
      The worker is running.
      Cases since yesterday: 0 with staff, 1 open, 0 confirmed, 1 excused
      Calls in progress: 1
      Pages not yet sent: 0
      Follow-ups: 0 waiting, 0 taken, 0 closed

      [open] Bo (Bo), 200, due 2027-03-01
        contacts: Cy 101, Di 102
        Mar 1 09:00:00 called Bo 200: still on the line

      [excused] Ada (ada), 100, due 2027-03-01
        contacts: Cy 101, Di 102
        Mar 1 09:00:00 excused: away

      """
    process.signal(:kill)
    expect run_command("status desk").stdout.starts_with("The worker is not running.")
  })
}

// ## Follow-ups

fn status_lines() -> List<Text> {
  run_command("status desk").stdout.lines().map(line => copy line)
}

fn entries() -> List<Text> { status_lines().filter(line => line.starts_with("[")) }

test "status counts the follow-ups, and lists them first, with requests for help before the rest" {
  with_machine(() => {
    enroll([always_away(all_day("a", "1")), all_day("b", "2"), all_day("c", "3")])
    expect run_command("status desk").stdout == """
      The worker is not running.
      Cases since yesterday: 0 with staff, 0 open, 0 confirmed, 0 excused
      Calls in progress: 0
      Pages not yet sent: 0
      Follow-ups: 0 waiting, 0 taken, 0 closed

      """
    _ = start_worker("--tries 1")
    for from in [7, 3] { _ = run_command("incoming desk --key help --from {from}") }
    wait(1m)
    expect status_lines()[1]
      == "Cases since yesterday: 2 with staff, 0 open, 0 confirmed, 1 excused"
    expect status_lines()[4] == "Follow-ups: 3 waiting, 0 taken, 0 closed"
    expect entries() == [
      "[waiting] c (c), 3, due 2027-03-01, #3",
      "[waiting] 7 called in to ask for help, Mar 1 09:00:01, #4",
      "[waiting] b (b), 2, due 2027-03-01, #2",
      "[excused] a (a), 1, due 2027-03-01",
    ]
  })
}

test "an old follow-up is listed with the latest details, but isn't a case since yesterday" {
  with_machine(() => {
    enroll([all_day("a", "1")])
    process = start_worker("--tries 1")
    wait(1m)
    enroll([always_away(all_day("a", "1"))])
    is_running = each(true, false)
    if not is_running { process.signal(:kill) }
    for _ in 0..2 {
      move_clock(24h)
      wait(2s)
    }

    enroll([always_away(all_day("a", "5"))])
    wait(1s)
    expect status_lines()[1].contains(": 0 with staff")
    expect entries()[0] == "[waiting] a (a), {if is_running { 5 } else { 1 }}, due 2027-03-01, #1"
  })
}

fn follow_up_counts() -> Text { status_lines()[4].trim_prefix("Follow-ups: ") }

// A moment passes first, so that it's later than whatever came before.
fn staff(command: Str) {
  wait(10ms)
  expect run_command(command).exit_code == 0
  wait(10ms)
}

test "a take or a close is refused, and saves nothing, without a name, a note or a follow-up" {
  (command, word) = each(
    ("take desk 2 --by s1", "follow-up"),
    ("take desk -1 --by s1", "follow-up"),
    ("take desk '#1' --by s1", "follow-up"),
    ("take desk 99999999999999999999 --by s1", "follow-up"),
    ("take elsewhere 1 --by s1", "follow-up"),
    ("close desk 9 --by s1 --note 'at home and well'", "follow-up"),
    ("take desk 1", "--by"),
    ("take desk 1 --by ' '", "--by"),
    ("close desk 1 --by 's\t1' --note well", "--by"),
    ("close desk 1 --by s1", "--note"),
    ("close desk 1 --by s1 --note ''", "--note"),
    ("close desk 1 --by s1 --note 'a\nb'", "--note"),
  )
  with_machine(() => {
    enroll([all_day("a", "1"), all_day("b", "2")])
    process = start_worker()
    _ = run_command("incoming desk --key help --from 1")
    wait(1s)
    process.signal(:kill)
    result = run_command(command)
    expect result.exit_code == 2 and result.stdout == "" and result.stderr.contains(word)
    expect count_files_containing("requests_seen") == 0
    expect run_command("take desk 1 --by s1") == CommandResult { stderr: "reassure: {no_worker}\n" }
    expect count_files_containing("requests_seen") == 1
  })
}

test "takes and closes go in the history and the log, and change no outcome" {
  with_machine(() => {
    enroll([all_day("a", "1"), all_day("b", "2"), all_day("c", "3")])
    process = start_worker("--tries 1 --lines 3")
    wait(1m)
    for name in ["s1", "s2"] { staff("take desk 2 --by {name}") }
    staff("close desk 1 --by s3 --note 'out shopping'")
    expect follow_up_counts() == "1 waiting, 1 taken, 1 closed"
    expect entries().map(line => copy line.cut(',').0)
      == ["[waiting] c (c)", "[taken] b (b)", "[closed] a (a)"]
    expect run_command("status desk").stdout.ends_with("""
        Mar 1 09:01:01 taken by s1
        Mar 1 09:01:01 taken by s2

      [closed] a (a), 1, due 2027-03-01, #1
        contacts: none
        Mar 1 09:00:00 called a 1: no answer
        Mar 1 09:00:30 handed to staff: everyone was tried, and nobody confirmed
        Mar 1 09:00:31 paged staff: UNRESOLVED
        Mar 1 09:01:01 closed by s3: out shopping

      """)
    expect process.stderr().contains(" b: #2: taken by s2\n")
    expect process.stderr().contains(" a: #1: closed by s3: out shopping\n")
    expect outcomes().all(outcome => outcome == :with_staff(:nobody_confirmed))
  })
}

test "staff who take and close at the same time are all recorded, and it ends up closed" {
  with_machine(() => {
    start_worker().signal(:kill)
    _ = run_command("incoming desk --key help")
    start_worker().signal(:kill)
    commands = ["take desk 1 --by s1", "close desk 1 --by s2 --note well", "take desk 1 --by s3"]
    _ = simulate(only: [], () => tasks.map(commands, command => run_command(command)))
    _ = start_worker()
    expect follow_up_counts() == "0 waiting, 0 taken, 1 closed"
    expect status_lines().count(line => line.contains(" by s")) == 3
  })
}

test "a close withdraws no page, and stays closed however long that page takes" {
  caller = each(1, 7)
  with_machine(() => {
    Exec.register("page", Script { code: 1 }, ["--topic=help"])
    enroll([all_day("a", "1")])
    first = start_worker()
    _ = run_command("incoming desk --key help --from {caller}")
    staff("close desk {if caller == 1 { 1 } else { 2 }} --by s1 --note well")
    post([withdraw("a")])
    move_clock(72h)
    wait(15s)
    first.signal(:kill)

    Exec.scripts.clear()
    second = start_worker()
    wait(2s)
    expect topics_sent(second) == ["HELP NEEDED"]
      and follow_up_counts() == "0 waiting, 0 taken, 0 closed"
    expect count_files_containing("s1") == 0
  })
}

// This was saved in the layout that has no follow-ups. Staff were paged at 11:08:21 on 8 January
// 2027, for help for a and about b. A page for help from the number 7 is still unsent.
const state_without_follow_ups = """
  gruHUOGFfxDyf1iK/qS6swNkQWGDF2Fm1A3xh8sF3zDYXZlmLHbWiWL1gmEKuBUboHElBQBBYUFhQTFgYGAZW1EebBRX
  +YxkBkFigxdhZtQN8YfLBd8w2F2ZZix21oli9YJhCrgVG6BxJQUAQWJBYkEyYGBgGVtRHmwUV/mMZAZiQWEehzhX+Yxk
  BqIJIwlYNxdh6mV2awiBb4xOmK7LYOCHywXfMNhdmWYsdtaJYvWCYQq4FRugcSUFAEFhQWFBMWBgYITLBYlLssVi9YJh
  CrgVHgCZW72XZAYeAMAXo4NkBh4APe+TmGQGGVpRYAHBnBnAi5sAYKMCry6tQsEru8GcGcCLmx6HOFf5jGQGwjCPhPwB
  yE2jiMfbAWHApF6D3zDmPZlmQWHAF2FBMR4vKFf5jGQGwELbHow4V/mMZAbBphLAi5sev0pX+YxkBmDgh8sF3zDYXZlm
  LHbWiWL1gmEKuBUboHElBQBBYkFiQTJgYGCEywWJS7LFYvWCYQq4FR4AmVu9l2QGHgDAF6ODZAYeAD3vk5hkBhlaUWAC
  wZwZwCQ7AGCjAq8urULCMI+E/AHITaOIx9sCYIPfMOY9mWZBYsAXYUEyHi8oV/mMZAbAQtseIEFX+YxkBsEru8GcGcAk
  Ox5CQVf5jGQGwaYSwHvuHqpUV/mMZAahA61CdmtTdx51cGb5jGQGA8KLm4O4FRdheaBBN+DAi5tgYA==
  """

fn restore_state_without_follow_ups() {
  post([])
  write_file("desk/state", codec.from_base64(state_without_follow_ups) else panic("it's base64"))
  move_clock(samples.at("11:08:21") - 24h * 52 - samples.at("09:00"))
}

test "in a state that was saved without follow-ups, what staff had starts as waiting" {
  with_machine(() => {
    restore_state_without_follow_ups()
    expect status_lines()[1].contains(": 2 with staff")
    expect status_lines()[4] == "Follow-ups: 3 waiting, 0 taken, 0 closed"

    move_clock(1m)
    _ = start_worker()
    wait(3m + 58s)
    expect headlines() == ["HELP NEEDED: 7 called in to ask for help"]
    wait(3s)
    expect reminders("help") is [text] and is_about_number(text, 1)
    expect shared_lists() == ["#2"]
  })
}

// A worker saved this at 08:00 on March 3. It has a follow-up of each kind, a take, the last
// details of b, who has withdrawn, and a page for help that's still unsent.
const state_with_follow_ups = """
  g3Imu4dQ4YI2Aw7+Hi5nMqPIaAbgiH8QiDWJevJ/WIr+pLqz7cQFYkFih8sF3zDYXZlmLHbWiWL1gmEKuBUbAFElAhuA
  Yu4BQWJBYkEyoQLfMJlmQmM5QTlgYILhWLTXaAGLXCClLX06fjzRPVN3Q4AThCu7rsuK/h6irgg+oWgGg61Cv5ga6R7W
  /RE+oWgGQnMxwHtEAAHBGJ4eDmQjo8hoBsHrkokjCVg3F2HqZXZrCIFvjE6Yrstg4IfLBd8w2F2ZZix21oli9YJhCrgV
  GwBRJQIbgGLuAUFhQWFBMaEC3zCZZkJjOEE4oQJhCrgVGY9RGY9RYITLBYlLssVi9YJhCrgVHgComxSiaAYeAAQIPqFo
  Bh4ATC/romgGGY5RYAHBnBnAi5sAYKMCry6tQsEru8GcGcCLmx6irgg+oWgGwjCPhPwByE2jiMfbAWLAN9vApF6D3zDm
  PZlmQWHAF2FBMR72lgg+oWgGwELbHqKuCD6haAbBphLAi5se3uUIPqFoBmAB4KEDrUK/mBrpHtb9ET6haAZCczHAe0QA
  AotcIKUtfTp+PNE9U3dDgBOEK7uuy4r+Hmq+CD6haAbgAAHBGJ4eDmQjo8hoBsHrkokjCVg3F2HqZXZrCIFvjE6Yrstg
  4IfLBd8w2F2ZZix21oli9YJhCrgVGwBRJQIbgGLuAUFiQWJBMqEC3zCZZkJjOUE5YGCEywWJS7LFYvWCYQq4FR4AqJsU
  omgGHgAECD6haAYeAEwv66JoBhmOUWACwZwZwCQ7AGCkAq8urULCMI+E/AHITaOIx9sCYcApL4PfMOY9mWZBYsAXYUEy
  HvaWCD6haAbAQtseoq4IPqFoBsIwj4T8AchNo4jH2wFhwCkvg98w5j2ZZkJjOcAg+kE5HqKuCD6haAbAQtsear4IPqFo
  BsEru8GcGcAkOx5qvgg+oWgGwaYSwHvuHqb1CD6haAZgAOBgAAOLXCClLX06fjzRPVN3Q4AThCu7rsuK/h4WOBA+oWgG
  4AABwRieHg5kI6PIaAbBGDeEphJYN61CrGseGn8QPqFoBoO4FRdheaBBN+DAi5seFjgQPqFoBuBgAeBgAAWLXCClLX06
  fjzRPVN3Q4AThCu7rsuK/h4uZzKjyGgG4AABwK5dwRg3hKYSWDetQqxr4IO4FRdheaBBMeDAi5seLmcyo8hoBuChB8sF
  3zDYXZlmLHbWiWL1gmEKuBUbAFElAhuAYu4BQWFBYUExoQLfMJlmQmM4QTihAmEKuBUZj1EZj1FgAeBgAB4OZCOjyGgG
  YkFhgxdhZtQN8YfLBd8w2F2ZZix21oli9YJhCrgVGwBRJQIbgGLuAUFhQWFBMaEC3zCZZkJjOEE4oQJhCrgVGY9RGY9R
  YBmQUR6eZwg+oWgGYkFhHi5nMqPIaAahCSMJWDcXYepldmsIgW+MTpiuy2Dgh8sF3zDYXZlmLHbWiWL1gmEKuBUbAFEl
  AhuAYu4BQWFBYUExoQLfMJlmQmM4QTihAmEKuBUZj1EZj1FghMsFiUuyxWL1gmEKuBUeAAhzMrZoBh4AZN9btWgGHgCs
  Bgm3aAYZj1FgBMEQ4cCx0wBgoQKvLq1CwSu7wRDhwLHTHtIsI6PIaAahA61CdmtTdx4uZzKjyGgGBcKLm4O4FRdheaBB
  MeDAi5uhB8sF3zDYXZlmLHbWiWL1gmEKuBUbAFElAhuAYu4BQWFBYUExoQLfMJlmQmM4QTihAmEKuBUZj1EZj1FgGZBR
  YA==
  """

// These were sent just after it, and each is a file's name and its text.
const messages_of_each_kind = [
  (
    "800668c8a334057a-a79d3274c86be949.json",
    `{"at":"2027-03-03T08:00:01.107322Z","content":`
      + `{"action":{"number":3,"by":"s2","deed":{"closed":"well"},"requests_seen":1}}}`,
  ),
  (
    "800668c8a3341d26-2515f69f9113c74b.json",
    `{"at":"2027-03-03T08:00:01.113382Z","content":{"requests":[{"type":"withdraw","id":"a"}]}}`,
  ),
  (
    "800668c8a33434d2-28de8a39a36d8aa2.json",
    `{"at":"2027-03-03T08:00:01.119442Z","content":{"incoming":{"key":"help","from":"6"}}}`,
  ),
]

test "a saved state with every kind of follow-up still opens, and so do its waiting messages" {
  with_machine(() => {
    write_file("desk/state", codec.from_base64(state_with_follow_ups) else panic("it's base64"))
    for (name, text) in messages_of_each_kind { write_file("desk/inbox/{name}", text) }
    set_clock("09:00", 3)
    _ = start_worker()
    expect numbers_rung() == "" and status_lines().has("  Mar 1 09:00:00 taken by s1")
    expect headlines().filter(line => line.starts_with("HELP"))
      == ["HELP NEEDED: 1 called in to ask for help", "HELP NEEDED: 6 called in to ask for help"]
    expect entries() == [
      "[waiting] a (a), 1, due 2027-03-01, #1",
      "[waiting] 1 called in to ask for help, Mar 3 08:00:01, #5",
      "[waiting] 6 called in to ask for help, Mar 3 08:00:01, #6",
      "[waiting] b (b), 2, due 2027-03-01, #2",
      "[closed] 7 called in to ask for help, Mar 1 09:00:00, #3",
      "[excused] a (a), 1, due 2027-03-02",
    ]
  })
}

// ## Messages that wait while the clock is set back

// a is with staff as #1.
fn hand_a_to_staff() -> HostProcess {
  enroll([person("a", "1", ["8"])])
  start_worker(pace: :brisk)
}

// The clock is set back by five minutes between the two, and a worker is started after them.
fn send_out_of_step(first: Str, second: Str, restart: Str) -> HostProcess {
  is_first_read = each(false, true)
  process = hand_a_to_staff()
  if not is_first_read { process.signal(:kill) }
  set_clock("09:30")
  _ = run_command(first)
  wait(100ms)
  if is_first_read { process.signal(:kill) }
  set_clock("09:25")
  _ = run_command(second)
  set_clock(restart)
  start_worker(pace: :brisk)
}

const help_from_a = "incoming desk --key help --from 1"
const well_from_a = "incoming desk --key well --from 1"
const close_1 = "close desk 1 --by s1 --note well"

test "an earlier close doesn't end a request for help, though the clock was set back between them" {
  with_machine(() => {
    process = send_out_of_step(close_1, help_from_a, restart: each("09:27", "09:35"))
    expect topics_sent(process) == ["HELP NEEDED"] and entries()[0].starts_with("[waiting]")
    expect_reminder_after(1.6s)
  })
}

test "a later close does end a request for help, though the clock was set back between them" {
  with_machine(() => {
    _ = send_out_of_step(help_from_a, close_1, restart: each("09:27", "09:35"))
    expect follow_up_counts() == "0 waiting, 0 taken, 1 closed"
  })
}

test "older good news isn't paged with a request for help, though the clock was set back" {
  with_machine(() => {
    Exec.register_once("page", Script { code: 1 }, ["--topic=found_well"])
    process = send_out_of_step(well_from_a, help_from_a, restart: each("09:27", "09:35"))
    wait(15s)
    expect topics_sent(process) == ["HELP NEEDED"]
  })
}

test "later good news is paged, though the clock was set back" {
  with_machine(() => {
    process = send_out_of_step(help_from_a, well_from_a, restart: each("09:27", "09:35"))
    expect topics_sent(process).last() == "FOUND WELL"
  })
}

test "a running worker pages good news that follows help, though the clock was set back" {
  with_machine(() => {
    is_on_a_call = each(false, true)
    if is_on_a_call { Exec.register_once("dial", answer_after(0s, 9)) }
    set_clock("09:30")
    process = hand_a_to_staff()
    if not is_on_a_call { call_in("--key help --from 1") }
    set_clock("09:20")
    call_in("--key well --from 1")
    expect topics_sent(process).last_items(2) == ["HELP NEEDED", "FOUND WELL"]
  })
}

test "a withdrawal doesn't undo a later enrollment, though the clock was set back between them" {
  with_machine(() => {
    set_clock("08:00")
    enroll([person("a", "1", ["8"])])
    start_worker().signal(:kill)
    set_clock("08:30")
    post([withdraw("a")])
    set_clock("08:25")
    enroll([person("a", "1", ["8"])])
    set_clock("09:05")
    _ = start_worker()
    expect numbers_rung() == "1"
  })
}

test "a waiting message that's named by its time alone is read before any that's sent since" {
  with_machine(() => {
    hand_a_to_staff().signal(:kill)
    write_file(
      "desk/inbox/800668a1a951d600-7a70fbf77f5ebb46.json",
      `{"at":"2027-03-01T09:30:00.000Z","content":`
        + `{"action":{"number":1,"by":"s1","deed":{"closed":"well"},"requests_seen":1}}}`,
    )
    set_clock("09:25")
    _ = run_command(help_from_a)
    set_clock("09:35")
    _ = start_worker(pace: :brisk)
    expect entries()[0].starts_with("[waiting]")
    expect status_lines().has("  Mar 1 09:30:00 closed by s1: well")
  })
}

fn waiting_message() -> Text {
  var paths = List<Text>()
  scenarios.main_host().edit_disk(disk => { paths = disk.files.keys() })
  [name] = paths.filter_map(path => path.cut_text("desk/inbox/").1.map(rest => copy rest))
    else panic("one message is waiting")
  name
}

test "a close or good news that's read late doesn't undo help, whichever way the clock went" {
  command = each(close_1, well_from_a)
  with_machine(() => {
    hand_a_to_staff().signal(:kill)
    set_clock("09:30")
    _ = run_command(command)
    name = waiting_message()
    message = read_file("desk/inbox/{name}") else panic("it's there")
    write_file("desk/inbox/{name}", "\{")
    set_clock(each("09:25", "09:31"))
    _ = run_command(help_from_a)
    set_clock("09:35")
    process = start_worker(pace: :brisk)
    write_file("desk/inbox/{name}", message)
    wait(5s)
    expect read_file("desk/inbox/{name}") is none and entries()[0].starts_with("[waiting]")
    expect topics_sent(process).sorted() == ["HELP NEEDED", "WORKER"]
  })
}

test "good news that's waiting doesn't follow a 9 that's pressed after the clock is set back" {
  with_machine(() => {
    Exec.register("dial", answer_after(10s, 9), ["--number=1"])
    enroll([person("a", "1", ["8"])])
    process = start_worker()
    process.signal(:stop)
    set_clock("09:30")
    _ = run_command(well_from_a)
    set_clock("09:25")
    wait(10s)
    process.signal(:cont)
    wait(1m)
    expect topics_sent(process) == ["HELP NEEDED"]
  })
}

test "good news that was on its way as 9 was pressed isn't paged when it arrives" {
  with_machine(() => {
    Exec.register("dial", answer_after(10s, 9), ["--number=1"])
    enroll([person("a", "1", ["8"])])
    process = start_worker()
    call = IncomingCall { key: :well, from: "1" }
    well = inbox.Message { at: Clock.now(), content: :incoming(call) }
    wait(15s)
    write_file("desk/inbox/{well.at.sort_key()}-0.json", json.encode(well))
    wait(1m)
    expect process.stderr().contains("all is well") and topics_sent(process) == ["HELP NEEDED"]
  })
}

test "callers who ring at the same time after the clock is set back all follow an earlier close" {
  with_machine(() => {
    process = hand_a_to_staff()
    set_clock("09:30")
    staff(close_1)
    process.signal(:stop)
    set_clock("09:25")
    _ = simulate(only: [], () => tasks.map_index(3, _ => run_command(help_from_a)))
    set_clock("09:35")
    process.signal(:cont)
    wait(1s)
    expect topics_sent(process).count(topic => topic == "HELP NEEDED") == 3
    expect entries()[0].starts_with("[waiting]")
  })
}

test "a request for help is saved even if the state can't be read" {
  with_machine(() => {
    write_file(each("desk/state", "desk/state/x"), "damaged")
    expect run_command(each(help_from_a, "incoming desk --key help"))
      == CommandResult { exit_code: 3, stderr: "reassure: {no_worker}\n" }
    expect count_files_containing("incoming") == 1
  })
}

type Errand = asks_for_help | says_well | takes | closes | withdraws_b | enrolls_b(phone: Few)
type Minute = Int where 10 <= it <= 50

// It's sent at `minute` past nine. If `is_read`, a worker then runs for a moment.
data Sending { errand: Errand, minute: Minute, is_read: Bool }
type Sendings = List<Sending> where 2 <= it.size <= 6

// What the errands come to if they're done in order. It knows nothing of the clock.
data Upshot { standing: Text = "waiting", has_good_news: Bool = false, phone_of_b: Text = "" }

fn Upshot.send(edit self, errand: Errand) {
  match errand {
    :asks_for_help => {
      _ = run_command(help_from_a)
      @standing = "waiting"
      @has_good_news = false
    }
    :says_well => {
      _ = run_command(well_from_a)
      @has_good_news = true
    }
    :takes => if run_command("take desk 1 --by s1").exit_code == 0 and @standing != "closed" {
      @standing = "taken"
    }
    :closes => if run_command(close_1).exit_code == 0 { @standing = "closed" }
    :withdraws_b => {
      post([withdraw("2")])
      @phone_of_b = ""
    }
    :enrolls_b(phone) => {
      @phone_of_b = "2{phone}"
      enroll([person("2", @phone_of_b, from: "12:00", to: "13:00")])
    }
  }
}

test "messages count in the order they were sent, whatever the clock said and whenever they're read" (
  sendings: Sendings,
  restart: Minute,
) {
  with_machine(() => {
    Exec.register("page", Script { code: 1 }, ["--topic=found_well"])
    hand_a_to_staff().signal(:kill)
    var upshot = Upshot {}
    for sending in sendings {
      set_clock("09:{sending.minute}")
      upshot.send(sending.errand)
      if sending.is_read { start_worker().signal(:kill) }
    }

    set_clock("09:{restart}")
    _ = start_worker()
    expect entries() is [entry] and entry.starts_with("[{upshot.standing}]")
    expect saved_cases()[0].unsent.has(:found_well) == upshot.has_good_news
    set_clock("12:00")
    expect numbers_rung().trim_prefix("1 8").trim() == upshot.phone_of_b
  })
}

test "messages wait for a worker, and until then there's nothing to show or to close" {
  with_machine(() => {
    saved = "reassure: {no_worker}\n"
    expect send_requests([:enroll(person("a", "1", ["8"]))]) == CommandResult { stderr: saved }
    for command in [well_from_a, help_from_a] {
      expect run_command(command) == CommandResult { exit_code: 3, stderr: saved }
    }

    expect send_requests([withdraw("a"), :enroll(person("a", "2", ["9"]))])
      == CommandResult { stderr: saved }
    refused = run_command("close desk 1 --by s1 --note 'at home and well'")
    expect refused.exit_code == 2 and refused.stdout == "" and refused.stderr.contains("follow-up")
    expect status_lines() == [
      "The worker is not running.",
      "Cases since yesterday: 0 with staff, 0 open, 0 confirmed, 0 excused",
      "Calls in progress: 0",
      "Pages not yet sent: 0",
      "Follow-ups: 0 waiting, 0 taken, 0 closed",
    ]
  })
}

// ## Reminders

fn a_presses_9() {
  Exec.register_once("dial", Script { steps: [:stdout("human\nkey 9\n")] }, ["--number=1"])
  enroll([all_day("a", "1")])
}

fn is_about_number(text: Str, number: Int) -> Bool { text.cut('\n').0.ends_with(", #{number}") }

// Waits for `time`, and checks that just one reminder for help comes, in the last 200 ms.
fn expect_reminder_after(time: Duration, number: Int = 1) {
  count = reminders("help").size
  wait(time - 200ms)
  expect reminders("help").size == count
  wait(200ms)
  expect reminders("help")[count..] is [text] and is_about_number(text, number)
}

test "a wait for a reminder or a visit has to be above zero" {
  option = each("--remind-after", "--visit-time")
  with_machine(() => {
    result = run_command("run desk --dialer true --pager true {Pace.brisk.options} {option} 0s")
    expect result.exit_code == 2 and result.stdout == "" and result.stderr.contains(option)
  })
}

test "a request for help is reminded until it's closed, except while it's taken" {
  has_case = each(true, false)
  with_machine(() => {
    if has_case { a_presses_9() } else { _ = run_command("incoming desk --key help --from 7") }
    process = start_worker(pace: :brisk)
    expect pages() is [text] and text.starts_with("HELP NEEDED") and is_about_number(text, 1)
    expect entries() is [entry] and entry.starts_with("[waiting]")
    for time in [1.6s, 2s] { expect_reminder_after(time) }

    staff("take desk 1 --by s1")
    expect entries()[0].starts_with("[taken]") and status_lines().last()?.ends_with("by s1") == true
    expect_reminder_after(5.1s)
    expect reminders("help")[2].ends_with(" taken by s1\n")
      and entries()[0].starts_with("[waiting]")

    staff("close desk 1 --by s2 --note 'ambulance came'")
    wait(1m)
    expect pages().size == 4 and process.stderr().count("STILL WAITING: #1\n") == 3
    status = run_command("status desk").stdout
    expect status.contains(": {if has_case { 1 } else { 0 }} with staff, 0 open, 0 confirmed")
    expect status.ends_with(" closed by s2: ambulance came\n") and not status.contains("STILL")
    expect follow_up_counts() == "0 waiting, 0 taken, 1 closed"
    for command in ["take desk 1 --by s1", "close desk 1 --by s1 --note again"] {
      result = run_command(command)
      expect result.exit_code == 2 and result.stderr.contains("follow-up")
    }
  })
}

test "a new request for help reopens a follow-up, unless the take or close was sent after it" {
  command = each("close desk 1 --by s1 --note well", "take desk 1 --by s1")
  (is_stopped, is_call_first) = each((false, false), (true, false), (true, true))
  with_machine(() => {
    enroll([all_day("a", "1")])
    process = start_worker(pace: :brisk)
    if is_stopped {
      process.signal(:term)
      expect process.wait_for_exit(1s) == 0
    }

    if not is_call_first { staff(command) }
    _ = run_command("incoming desk --key help --from 1")
    if is_call_first { staff(command) }
    if is_stopped { _ = start_worker(pace: :brisk) } else { wait(500ms) }
    expect pages().last() is some(text) and text.starts_with("HELP") and is_about_number(text, 1)
    if is_call_first {
      wait(4s)
      expect reminders("help").is_empty()
      expect entries()[0]
        .starts_with(if command.starts_with("take") { "[taken]" } else { "[closed]" })
    } else {
      expect follow_up_counts() == "1 waiting, 0 taken, 0 closed"
      expect_reminder_after(1.6s)
    }
  })
}

test "reminders hold back no good news, and go on after it and a withdrawal" {
  with_machine(() => {
    Exec.register_once("page", Script { steps: [:read_to_end], code: 1 }, ["--topic=found_well"])
    a_presses_9()
    process = start_worker(pace: :brisk)
    _ = run_command("incoming desk --key well --from 1")
    post([withdraw("a")])
    wait(10.1s)
    expect topics_sent(process) == ["HELP NEEDED", "FOUND WELL"] and reminders("help").size == 5
    expect_reminder_after(1.5s)
    expect reminders("help")[5].contains("1 called in to say that all is well")
  })
}

test "a follow-up is reminded once after days with no worker, and outlasts that day's case" {
  with_machine(() => {
    a_presses_9()
    start_worker(pace: :brisk).signal(:kill)
    move_clock(72h)
    when_rung("1", [:stdout("human\nkey 1\n")])
    _ = start_worker(pace: :brisk)
    expect reminders("help") is [text] and text.contains("9 was pressed")
    expect_reminder_after(1.6s)
    expect status_lines()[1].ends_with(": 0 with staff, 0 open, 1 confirmed, 0 excused")
    expect entries()[0] == "[waiting] a (a), 1, due 2027-03-01, #1"

    staff("close desk 1 --by s1 --note well")
    for is_listed in [true, false] {
      move_clock(24h)
      wait(1s)
      expect entries().has("[closed] a (a), 1, due 2027-03-01, #1") == is_listed
    }
  })
}

test "a reminder for help names everyone whom its pages named" {
  with_machine(() => {
    enroll_with_shared_phone()
    _ = start_worker(pace: :brisk)
    for from in [1, 2] {
      _ = run_command("incoming desk --key help --person b --from {from}")
      wait(100ms)
    }

    expect_reminder_after(2s, number: 2)
    for who in ["a (a), 1", "c (c), 2"] {
      expect reminders("help")[0].count("may concern {who}: the call came from their phone") == 1
    }
  })
}

// Waits for the next reminder for help, and returns it and `status`.
fn next_reminder_and_status() -> List<Text> {
  count = reminders("help").size
  wait(2.1s)
  expect reminders("help").size > count
  [reminders("help").last() else panic("there is one"), run_command("status desk").stdout]
}

test "those whom a request for help may concern have their latest details, even once withdrawn" {
  (time, about, why) =
    each(("08:00", "", ""), ("09:10", "--person b", ": the call came from their phone"))
  with_machine(() => {
    set_clock(time)
    enroll([person("a", "1", ["8"]), person("b", "3", ["7"])])
    _ = start_worker(pace: :brisk)
    _ = run_command("{help_from_a} {about}")
    wait(100ms)
    for request in [Request.enroll(person("a", "2", ["9"])), withdraw("a")] {
      post([copy request])
      for text in next_reminder_and_status() {
        expect text.contains("  may concern a (a), 2{why}\n    contacts: c9 9\n")
        expect text.contains(" 1 called in ") and not text.contains("a (a), 1")
      }
    }
  })
}

test "an old follow-up keeps the last details that were enrolled, after a withdrawal and a crash" {
  with_machine(() => {
    Exec.register_once("dial", answer_after(0s, 9))
    enroll([person("a", "1", ["8"])])
    process = start_worker(pace: :brisk)
    set_clock("08:00", 3)
    for request in [Request.enroll(person("a", "2", ["9"])), withdraw("a")] { post([copy request]) }
    for day in [3, 9] {
      if day == 9 {
        process.signal(:kill)
        set_clock("08:00", 9)
        _ = start_worker(pace: :brisk)
      }

      for text in next_reminder_and_status() {
        expect text.contains(" a (a), 2, due 2027-03-01, #1\n  contacts: c9 9\n")
        expect text.contains("called a 1: a person answered, 9 was pressed")
      }
    }
  })
}

test "a reminder for help that fails is retried after 10 seconds, unless it has been closed" {
  is_closed = each(false, true)
  with_machine(() => {
    a_presses_9()
    _ = start_worker(pace: :brisk)
    Exec.register_once("page", Script { steps: [:read_to_end], code: 1 }, ["--topic=help"])
    expect_reminder_after(1.6s)
    if is_closed {
      staff("close desk 1 --by s1 --note well")
      wait(1m)
      expect reminders("help").size == 1
    } else {
      for time in [10s, 2s] { expect_reminder_after(time) }
    }
  })
}

test "reminders that hang delay no page, and no drain" {
  with_machine(() => {
    enroll(crowd(20))
    for number in 0..20 { _ = run_command("incoming desk --key help --from {number}") }
    process = start_worker(pace: :brisk)
    wait(1s)
    Exec.register("page", Script { steps: [:read_to_end, :sleep(24h)] })
    wait(1s)
    expect reminders("help").size == 20

    Exec.register("page", Script { steps: [:read_to_end] })
    for from in [99, 5] { _ = run_command("incoming desk --key help --from {from}") }
    enroll([all_day("a", "100")])
    wait(100ms)
    expect topics_sent(process)[20..].sorted() == ["HELP NEEDED", "HELP NEEDED", "UNRESOLVED"]

    process.signal(:term)
    expect process.wait_for_exit(100ms) == 0
  })
}

test "a drain starts no reminder, however long it takes" {
  with_machine(() => {
    a_presses_9()
    when_rung("2", [:sleep(15s)])
    enroll([all_day("b", "2")])
    process = start_worker(pace: :brisk)
    process.signal(:term)
    expect process.wait_for_exit(16s) == 0 and not pages().any(text => text.starts_with("STILL"))
  })
}

test "a clock that's set back doesn't put off a reminder, or confuse a close with a later request" {
  with_machine(() => {
    a_presses_9()
    _ = start_worker(pace: :brisk)
    move_clock(-1h)
    wait(1.6s)
    expect_reminder_after(2s)
    staff("close desk 1 --by s1 --note well")
    expect follow_up_counts() == "0 waiting, 0 taken, 1 closed"
    move_clock(-1h)
    _ = run_command("incoming desk --key help --from 1")
    expect_reminder_after(2.1s)
  })
}

// The numbers in each shared reminder.
fn shared_lists() -> List<Text> {
  reminders("unresolved").map(text => text.words().filter(word => word.starts_with("#")).join(" "))
}

fn enroll_three() {
  enroll([all_day("a", "1"), all_day("b", "2"), all_day("c", "3")])
}

test "unresolved cases share a reminder, which leaves out those that are taken or closed" {
  with_machine(() => {
    enroll_three()
    process = start_worker(pace: :brisk)
    expect pages().size == 3
    wait(6.5s)
    expect shared_lists() is [_, "#1 #2 #3", "#1 #2 #3"]
    expect process.stderr().ends_with(" reminded staff: STILL WAITING: #1, #2, #3\n")

    staff("close desk 2 --by s1 --note well")
    staff("take desk 3 --by s2")
    _ = run_command("incoming desk --key well --from 1")
    wait(6s)
    expect shared_lists()[3..] == ["#1", "#1", "#1 #3"] and reminders("help").is_empty()
    expect reminders("unresolved")[5].lines() == [
      "STILL WAITING: 2 unresolved cases",
      "  #1 a (a), 1: everyone was tried, and nobody confirmed; with staff since Mar 1 09:00:00; "
        + "not yet taken; FOUND WELL was paged",
      "  #3 c (c), 3: everyone was tried, and nobody confirmed; with staff since Mar 1 09:00:00; "
        + "last taken by s2; no good news",
    ]
  })
}

test "a shared reminder that fails is retried once, without those since taken or closed" {
  with_machine(() => {
    enroll_three()
    _ = start_worker(pace: :brisk)
    wait(2s)
    Exec.register_once("page", Script { steps: [:read_to_end], code: 1 }, ["--topic=unresolved"])
    wait(2s)
    staff("close desk 2 --by s1 --note well")
    wait(9s)
    staff("take desk 3 --by s2")
    expect shared_lists()[1..] == ["#1 #2 #3"]
    wait(2s)
    expect shared_lists()[1..] == ["#1 #2 #3", "#1"]
  })
}

test "a restart doesn't bring the next shared reminder forward" {
  with_machine(() => {
    enroll([all_day("a", "1")])
    first = start_worker(pace: :brisk)
    enroll([all_day("b", "2")])
    wait(1.7s)
    first.signal(:kill)
    _ = start_worker(pace: :brisk)
    wait(1.2s)
    expect shared_lists() == ["#1"]
    wait(200ms)
    expect shared_lists() == ["#1", "#1 #2"]
  })
}

test "the shared reminder doesn't bring good news that a request for help has overtaken" {
  with_machine(() => {
    enroll_with_shared_phone()
    process = start_worker(pace: :brisk)
    _ = run_command("incoming desk --key well --from 2 --person b")
    wait(2s)
    Exec.register_once("page", Script { steps: [:read_to_end, :sleep(5s)] }, ["--topic=unresolved"])
    wait(2s)
    expect reminders("unresolved") is [_, slow] and slow.contains("FOUND WELL")

    _ = run_command("incoming desk --key help --from 2")
    wait(9s)
    expect not process.stderr().contains("#1, #2, #3")
    wait(2s)
    expect shared_lists()[2..] == ["#1 #2 #3"] and not reminders("unresolved")[2].contains("WELL")
  })
}

// ## Failures

test "with a full disk, staff are told once, and the calls and the pages go on" {
  with_machine(() => {
    when_rung("101", [:sleep(5s), :stdout("human\nkey 9\n")])
    enroll([ada()])
    process = start_worker("--tries 1")
    set_disk_fault(:full)
    wait(2m)
    expect headlines() == ["WORKER: can't save", "HELP NEEDED: Ada (ada)"]

    has_room = each(false, true)
    if has_room { set_disk_fault(:ok) }
    process.signal(:term)
    expect process.wait_for_exit(1m) == if has_room { 0 } else { 1 }
  })
}

test "a message that can't be read is left for staff, and doesn't hold up the others" {
  with_machine(() => {
    write_file("desk/inbox/0.json", "\{")
    enroll([ada()])
    _ = start_worker()
    wait(5m)
    expect headlines() == ["WORKER: can't read inbox/0.json"] and numbers_rung() == "100"
    expect read_file("desk/inbox/0.json") == "\{"
  })
}

// With no `faults`, each kind is tried.
fn check_nobody_is_lost(faults: Str = "") {
  with_machine(() => {
    when_rung("100", [:sleep(2s), :stdout("machine\nkey 1\n")])
    enroll([Enrollment { ..ada(), contacts: [Contact { name: "Cy", phone: "101" }] }])
    (first, help) = simulate(replay: faults, () => {
      process = start_worker("--tries 1 --drain-time 2s")
      code = run_command("incoming desk --key help --from 999").exit_code
      wait(3s)
      process.signal(:term)
      _ = process.wait_for_exit(10m)
      (process, code)
    })

    power_loss()
    second = start_worker("--tries 1 --drain-time 2s")
    second.signal(:term)
    expect second.wait_for_exit(2m) == 0
    expect headlines().has("UNRESOLVED: Ada (ada)")
    if help is 0 | 3 {
      expect headlines().has("HELP NEEDED: 999 called in to ask for help")
    }

    // Nobody is rung twice, unless the first worker couldn't save that it had rung them.
    expect numbers_rung() is "" | "100" | "101" | "100 101" or first.stderr().contains("can't save")
  })
}

test "whatever fails, someone who never confirms reaches staff, and so does a call for help" {
  check_nobody_is_lost()
}

test "nobody is lost if the worker crashes before it can tell staff of a full disk" {
  check_nobody_is_lost("disk_full(write, 1), crash(Watch.read, 1)")
}

test "whatever fails, a request for help is reminded until a close is saved, and that counts once" {
  set_time_limit(120s)
  with_machine(() => {
    _ = run_command("incoming desk --key help --from 7")
    start_worker(pace: :brisk).signal(:kill)
    code = simulate(() => {
      process = start_command("run desk --dialer dial --pager page {Pace.brisk.options}")
      wait(2s)
      closing = run_command("close desk 1 --by s1 --note well").exit_code
      wait(1s)
      process.signal(:term)
      _ = process.wait_for_exit(10m)
      closing
    })

    power_loss()
    _ = start_worker(pace: :brisk)
    earlier = reminders("help").size
    wait(3s)
    closes = status_lines().count(line => line.ends_with("closed by s1: well"))
    expect closes == 1 or (closes == 0 and code != 0)
    expect entries() is [entry]
      and entry.starts_with(if closes == 1 { "[closed]" } else { "[waiting]" })
    expect (reminders("help").size > earlier) == (closes == 0)
  })
}
