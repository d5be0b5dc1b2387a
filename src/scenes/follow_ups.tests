// What `status` shows, and what `take` and `close` do.
import exec { Script }
import tasks
import server/scenarios { CommandResult, count_files_containing, move_clock, run_command, wait }
import ../main { with_machine }
import ../samples { ada, all_day, always_away, away, neighbor, withdraw }
import ./helpers {
  enroll, entries, follow_up_counts, no_worker_note, outcomes, post, staff, start_worker,
  status_lines, topics_sent,
}

with scenarios

test "status shows each case, whether or not the worker is running" {
  with_machine(() => {
    expect run_command("status desk").exit_code == 1
    post([:enroll(ada()), away("ada", 1, 1), :enroll(neighbor("Bo", "200"))])
    process = start_worker()
    expect run_command("status desk").stdout == """
      The worker is running.
      Cases since yesterday: 0 with staff, 1 open, 0 confirmed, 1 excused
      Calls in progress: 1
      Pages not yet sent: 0
      Follow-ups: 0 waiting, 0 taken, 0 closed

      [open] Bo (Bo), 200, due 2027-03-01
        contacts: Cy 101, Di 102
        Mar 1 09:00:00 called Bo 200: still on the line

      [excused] Ada (ada), 100, due 2027-03-01
        contacts: Cy 101, Di 102
        Mar 1 09:00:00 excused: away

      """
    process.signal(:kill)
    expect run_command("status desk").stdout.starts_with("The worker is not running.")
  })
}

test "status counts the follow-ups, and lists them first, with requests for help before the rest" {
  with_machine(() => {
    enroll([always_away(all_day("a", "1")), all_day("b", "2"), all_day("c", "3")])
    expect run_command("status desk").stdout == """
      The worker is not running.
      Cases since yesterday: 0 with staff, 0 open, 0 confirmed, 0 excused
      Calls in progress: 0
      Pages not yet sent: 0
      Follow-ups: 0 waiting, 0 taken, 0 closed

      """
    _ = start_worker("--tries 1")
    for from in [7, 3] { _ = run_command("incoming desk --key help --from {from}") }
    wait(1m)
    expect status_lines()[1]
      == "Cases since yesterday: 2 with staff, 0 open, 0 confirmed, 1 excused"
    expect status_lines()[4] == "Follow-ups: 3 waiting, 0 taken, 0 closed"
    expect entries() == [
      "[waiting] c (c), 3, due 2027-03-01, #3",
      "[waiting] 7 called in to ask for help, Mar 1 09:00:01, #4",
      "[waiting] b (b), 2, due 2027-03-01, #2",
      "[excused] a (a), 1, due 2027-03-01",
    ]
  })
}

test "an old follow-up is listed with the latest details, but isn't a case since yesterday" {
  with_machine(() => {
    enroll([all_day("a", "1")])
    process = start_worker("--tries 1")
    wait(1m)
    enroll([always_away(all_day("a", "1"))])
    is_running = each(true, false)
    if not is_running { process.signal(:kill) }
    for _ in 0..2 {
      move_clock(24h)
      wait(2s)
    }

    enroll([always_away(all_day("a", "5"))])
    wait(1s)
    expect status_lines()[1].contains(": 0 with staff")
    expect entries()[0] == "[waiting] a (a), {if is_running { 5 } else { 1 }}, due 2027-03-01, #1"
  })
}

test "a take or a close is refused, and saves nothing, without a name, a note or a follow-up" {
  (command, word) = each(
    ("take desk 2 --by s1", "follow-up"),
    ("take desk -1 --by s1", "follow-up"),
    ("take desk '#1' --by s1", "follow-up"),
    ("take desk 99999999999999999999 --by s1", "follow-up"),
    ("take elsewhere 1 --by s1", "follow-up"),
    ("close desk 9 --by s1 --note 'at home and well'", "follow-up"),
    ("take desk 1", "--by"),
    ("take desk 1 --by ' '", "--by"),
    ("close desk 1 --by 's\t1' --note well", "--by"),
    ("close desk 1 --by s1", "--note"),
    ("close desk 1 --by s1 --note ''", "--note"),
    ("close desk 1 --by s1 --note 'a\nb'", "--note"),
  )
  with_machine(() => {
    enroll([all_day("a", "1"), all_day("b", "2")])
    process = start_worker()
    _ = run_command("incoming desk --key help --from 1")
    wait(1s)
    process.signal(:kill)
    result = run_command(command)
    expect result.exit_code == 2 and result.stdout == "" and result.stderr.contains(word)
    expect count_files_containing("requests_seen") == 0
    expect run_command("take desk 1 --by s1") == CommandResult { stderr: no_worker_note }
    expect count_files_containing("requests_seen") == 1
  })
}

test "takes and closes go in the history and the log, and change no outcome" {
  with_machine(() => {
    enroll([all_day("a", "1"), all_day("b", "2"), all_day("c", "3")])
    process = start_worker("--tries 1 --lines 3")
    wait(1m)
    for name in ["s1", "s2"] { staff("take desk 2 --by {name}") }
    staff("close desk 1 --by s3 --note 'out shopping'")
    expect follow_up_counts() == "1 waiting, 1 taken, 1 closed"
    expect entries().map(line => copy line.cut(',').0)
      == ["[waiting] c (c)", "[taken] b (b)", "[closed] a (a)"]
    expect run_command("status desk").stdout.ends_with("""
        Mar 1 09:01:01 taken by s1
        Mar 1 09:01:01 taken by s2

      [closed] a (a), 1, due 2027-03-01, #1
        contacts: none
        Mar 1 09:00:00 called a 1: no answer
        Mar 1 09:00:30 handed to staff: everyone was tried, and nobody confirmed
        Mar 1 09:00:31 paged staff: UNRESOLVED
        Mar 1 09:01:01 closed by s3: out shopping

      """)
    expect process.stderr().contains(" b: #2: taken by s2\n")
    expect process.stderr().contains(" a: #1: closed by s3: out shopping\n")
    expect outcomes().all(outcome => outcome == :with_staff(:nobody_confirmed))
  })
}

test "staff who take and close at the same time are all recorded, and it ends up closed" {
  with_machine(() => {
    start_worker().signal(:kill)
    _ = run_command("incoming desk --key help")
    start_worker().signal(:kill)
    commands = ["take desk 1 --by s1", "close desk 1 --by s2 --note well", "take desk 1 --by s3"]
    _ = simulate(only: [], () => tasks.map(commands, command => run_command(command)))
    _ = start_worker()
    expect follow_up_counts() == "0 waiting, 0 taken, 1 closed"
    expect status_lines().count(line => line.contains(" by s")) == 3
  })
}

test "a close withdraws no page, and stays closed however long that page takes" {
  caller = each(1, 7)
  with_machine(() => {
    Exec.register("page", Script { code: 1 }, ["--topic=help"])
    enroll([all_day("a", "1")])
    first = start_worker()
    _ = run_command("incoming desk --key help --from {caller}")
    staff("close desk {if caller == 1 { 1 } else { 2 }} --by s1 --note well")
    post([withdraw("a")])
    move_clock(72h)
    wait(15s)
    first.signal(:kill)

    Exec.scripts.clear()
    second = start_worker()
    wait(2s)
    expect topics_sent(second) == ["HELP NEEDED"]
      and follow_up_counts() == "0 waiting, 0 taken, 0 closed"
    expect count_files_containing("s1") == 0
  })
}
