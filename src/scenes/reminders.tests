// Reminding staff of the follow-ups that are overdue.
import exec { Script }
import server/scenarios { move_clock, run_command, wait }
import ../main { with_machine }
import ../requests { Request }
import ../samples { all_day, crowd, person, withdraw }
import ./helpers {
  a_presses_9, answer_after, enroll, enroll_with_shared_phone, entries, expect_reminder_after,
  follow_up_counts, help_from_a, is_about_number, pages, post, reminders, set_clock, shared_lists,
  staff, start_worker, status_lines, topics_sent, when_rung,
}

with scenarios

// ## Reminders for help

test "a request for help is reminded until it's closed, except while it's taken" {
  has_case = each(true, false)
  with_machine(() => {
    if has_case { a_presses_9() } else { _ = run_command("incoming desk --key help --from 7") }
    process = start_worker(pace: :brisk)
    expect pages() is [text] and text.starts_with("HELP NEEDED") and is_about_number(text, 1)
    expect entries() is [entry] and entry.starts_with("[waiting]")
    for time in [1.6s, 2s] { expect_reminder_after(time) }

    staff("take desk 1 --by s1")
    expect entries()[0].starts_with("[taken]") and status_lines().last()?.ends_with("by s1") == true
    expect_reminder_after(5.1s)
    expect reminders("help")[2].ends_with(" taken by s1\n")
      and entries()[0].starts_with("[waiting]")

    staff("close desk 1 --by s2 --note 'ambulance came'")
    wait(1m)
    expect pages().size == 4 and process.stderr().count("STILL WAITING: #1\n") == 3
    status = run_command("status desk").stdout
    expect status.contains(": {if has_case { 1 } else { 0 }} with staff, 0 open, 0 confirmed")
    expect status.ends_with(" closed by s2: ambulance came\n") and not status.contains("STILL")
    expect follow_up_counts() == "0 waiting, 0 taken, 1 closed"
    for command in ["take desk 1 --by s1", "close desk 1 --by s1 --note again"] {
      result = run_command(command)
      expect result.exit_code == 2 and result.stderr.contains("follow-up")
    }
  })
}

test "a new request for help reopens a follow-up, unless the take or close was sent after it" {
  command = each("close desk 1 --by s1 --note well", "take desk 1 --by s1")
  (is_stopped, is_call_first) = each((false, false), (true, false), (true, true))
  with_machine(() => {
    enroll([all_day("a", "1")])
    process = start_worker(pace: :brisk)
    if is_stopped {
      process.signal(:term)
      expect process.wait_for_exit(1s) == 0
    }

    if not is_call_first { staff(command) }
    _ = run_command("incoming desk --key help --from 1")
    if is_call_first { staff(command) }
    if is_stopped { _ = start_worker(pace: :brisk) } else { wait(500ms) }
    expect pages().last() is some(text) and text.starts_with("HELP") and is_about_number(text, 1)
    if is_call_first {
      wait(4s)
      expect reminders("help").is_empty()
      expect entries()[0]
        .starts_with(if command.starts_with("take") { "[taken]" } else { "[closed]" })
    } else {
      expect follow_up_counts() == "1 waiting, 0 taken, 0 closed"
      expect_reminder_after(1.6s)
    }
  })
}

test "reminders hold back no good news, and go on after it and a withdrawal" {
  with_machine(() => {
    Exec.register_once("page", Script { steps: [:read_to_end], code: 1 }, ["--topic=found_well"])
    a_presses_9()
    process = start_worker(pace: :brisk)
    _ = run_command("incoming desk --key well --from 1")
    post([withdraw("a")])
    wait(10.1s)
    expect topics_sent(process) == ["HELP NEEDED", "FOUND WELL"] and reminders("help").size == 5
    expect_reminder_after(1.5s)
    expect reminders("help")[5].contains("1 called in to say that all is well")
  })
}

test "a follow-up is reminded once after days with no worker, and outlasts that day's case" {
  with_machine(() => {
    a_presses_9()
    start_worker(pace: :brisk).signal(:kill)
    move_clock(72h)
    when_rung("1", [:stdout("human\nkey 1\n")])
    _ = start_worker(pace: :brisk)
    expect reminders("help") is [text] and text.contains("9 was pressed")
    expect_reminder_after(1.6s)
    expect status_lines()[1].ends_with(": 0 with staff, 0 open, 1 confirmed, 0 excused")
    expect entries()[0] == "[waiting] a (a), 1, due 2027-03-01, #1"

    staff("close desk 1 --by s1 --note well")
    for is_listed in [true, false] {
      move_clock(24h)
      wait(1s)
      expect entries().has("[closed] a (a), 1, due 2027-03-01, #1") == is_listed
    }
  })
}

test "a reminder for help names everyone whom its pages named" {
  with_machine(() => {
    enroll_with_shared_phone()
    _ = start_worker(pace: :brisk)
    for from in [1, 2] {
      _ = run_command("incoming desk --key help --person b --from {from}")
      wait(100ms)
    }

    expect_reminder_after(2s, number: 2)
    for who in ["a (a), 1", "c (c), 2"] {
      expect reminders("help")[0].count("may concern {who}: the call came from their phone") == 1
    }
  })
}

// Waits for the next reminder for help, and returns it and `status`.
fn next_reminder_and_status() -> List<Text> {
  count = reminders("help").size
  wait(2.1s)
  expect reminders("help").size > count
  [reminders("help").last() else panic("there is one"), run_command("status desk").stdout]
}

test "those whom a request for help may concern have their latest details, even once withdrawn" {
  (time, about, why) =
    each(("08:00", "", ""), ("09:10", "--person b", ": the call came from their phone"))
  with_machine(() => {
    set_clock(time)
    enroll([person("a", "1", ["8"]), person("b", "3", ["7"])])
    _ = start_worker(pace: :brisk)
    _ = run_command("{help_from_a} {about}")
    wait(100ms)
    for request in [Request.enroll(person("a", "2", ["9"])), withdraw("a")] {
      post([copy request])
      for text in next_reminder_and_status() {
        expect text.contains("  may concern a (a), 2{why}\n    contacts: c9 9\n")
        expect text.contains(" 1 called in ") and not text.contains("a (a), 1")
      }
    }
  })
}

test "an old follow-up keeps the last details that were enrolled, after a withdrawal and a crash" {
  with_machine(() => {
    Exec.register_once("dial", answer_after(0s, 9))
    enroll([person("a", "1", ["8"])])
    process = start_worker(pace: :brisk)
    set_clock("08:00", 3)
    for request in [Request.enroll(person("a", "2", ["9"])), withdraw("a")] { post([copy request]) }
    for day in [3, 9] {
      if day == 9 {
        process.signal(:kill)
        set_clock("08:00", 9)
        _ = start_worker(pace: :brisk)
      }

      for text in next_reminder_and_status() {
        expect text.contains(" a (a), 2, due 2027-03-01, #1\n  contacts: c9 9\n")
        expect text.contains("called a 1: a person answered, 9 was pressed")
      }
    }
  })
}

test "a reminder for help that fails is retried after 10 seconds, unless it has been closed" {
  is_closed = each(false, true)
  with_machine(() => {
    a_presses_9()
    _ = start_worker(pace: :brisk)
    Exec.register_once("page", Script { steps: [:read_to_end], code: 1 }, ["--topic=help"])
    expect_reminder_after(1.6s)
    if is_closed {
      staff("close desk 1 --by s1 --note well")
      wait(1m)
      expect reminders("help").size == 1
    } else {
      for time in [10s, 2s] { expect_reminder_after(time) }
    }
  })
}

test "reminders that hang delay no page, and no drain" {
  with_machine(() => {
    enroll(crowd(20))
    for number in 0..20 { _ = run_command("incoming desk --key help --from {number}") }
    process = start_worker(pace: :brisk)
    wait(1s)
    Exec.register("page", Script { steps: [:read_to_end, :sleep(24h)] })
    wait(1s)
    expect reminders("help").size == 20

    Exec.register("page", Script { steps: [:read_to_end] })
    for from in [99, 5] { _ = run_command("incoming desk --key help --from {from}") }
    enroll([all_day("a", "100")])
    wait(100ms)
    expect topics_sent(process)[20..].sorted() == ["HELP NEEDED", "HELP NEEDED", "UNRESOLVED"]

    process.signal(:term)
    expect process.wait_for_exit(100ms) == 0
  })
}

test "a drain starts no reminder, however long it takes" {
  with_machine(() => {
    a_presses_9()
    when_rung("2", [:sleep(15s)])
    enroll([all_day("b", "2")])
    process = start_worker(pace: :brisk)
    process.signal(:term)
    expect process.wait_for_exit(16s) == 0 and not pages().any(text => text.starts_with("STILL"))
  })
}

test "a clock that's set back doesn't put off a reminder, or confuse a close with a later request" {
  with_machine(() => {
    a_presses_9()
    _ = start_worker(pace: :brisk)
    move_clock(-1h)
    wait(1.6s)
    expect_reminder_after(2s)
    staff("close desk 1 --by s1 --note well")
    expect follow_up_counts() == "0 waiting, 0 taken, 1 closed"
    move_clock(-1h)
    _ = run_command("incoming desk --key help --from 1")
    expect_reminder_after(2.1s)
  })
}

// ## The shared reminder

fn enroll_three() {
  enroll([all_day("a", "1"), all_day("b", "2"), all_day("c", "3")])
}

test "unresolved cases share a reminder, which leaves out those that are taken or closed" {
  with_machine(() => {
    enroll_three()
    process = start_worker(pace: :brisk)
    expect pages().size == 3
    wait(6.5s)
    expect shared_lists() is [_, "#1 #2 #3", "#1 #2 #3"]
    expect process.stderr().ends_with(" reminded staff: STILL WAITING: #1, #2, #3\n")

    staff("close desk 2 --by s1 --note well")
    staff("take desk 3 --by s2")
    _ = run_command("incoming desk --key well --from 1")
    wait(6s)
    expect shared_lists()[3..] == ["#1", "#1", "#1 #3"] and reminders("help").is_empty()
    expect reminders("unresolved")[5].lines() == [
      "STILL WAITING: 2 unresolved cases",
      "  #1 a (a), 1: everyone was tried, and nobody confirmed; with staff since Mar 1 09:00:00; "
        + "not yet taken; FOUND WELL was paged",
      "  #3 c (c), 3: everyone was tried, and nobody confirmed; with staff since Mar 1 09:00:00; "
        + "last taken by s2; no good news",
    ]
  })
}

test "a shared reminder that fails is retried once, without those since taken or closed" {
  with_machine(() => {
    enroll_three()
    _ = start_worker(pace: :brisk)
    wait(2s)
    Exec.register_once("page", Script { steps: [:read_to_end], code: 1 }, ["--topic=unresolved"])
    wait(2s)
    staff("close desk 2 --by s1 --note well")
    wait(9s)
    staff("take desk 3 --by s2")
    expect shared_lists()[1..] == ["#1 #2 #3"]
    wait(2s)
    expect shared_lists()[1..] == ["#1 #2 #3", "#1"]
  })
}

test "a restart doesn't bring the next shared reminder forward" {
  with_machine(() => {
    enroll([all_day("a", "1")])
    first = start_worker(pace: :brisk)
    enroll([all_day("b", "2")])
    wait(1.7s)
    first.signal(:kill)
    _ = start_worker(pace: :brisk)
    wait(1.2s)
    expect shared_lists() == ["#1"]
    wait(200ms)
    expect shared_lists() == ["#1", "#1 #2"]
  })
}

test "the shared reminder doesn't bring good news that a request for help has overtaken" {
  with_machine(() => {
    enroll_with_shared_phone()
    process = start_worker(pace: :brisk)
    _ = run_command("incoming desk --key well --from 2 --person b")
    wait(2s)
    Exec.register_once("page", Script { steps: [:read_to_end, :sleep(5s)] }, ["--topic=unresolved"])
    wait(2s)
    expect reminders("unresolved") is [_, slow] and slow.contains("FOUND WELL")

    _ = run_command("incoming desk --key help --from 2")
    wait(9s)
    expect not process.stderr().contains("#1, #2, #3")
    wait(2s)
    expect shared_lists()[2..] == ["#1 #2 #3"] and not reminders("unresolved")[2].contains("WELL")
  })
}
