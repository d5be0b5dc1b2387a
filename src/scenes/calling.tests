// Placing calls, to those who are due and then to their contacts.
import exec { Script }
import server/scenarios { CommandResult, move_clock, run_command, wait }
import ../main { with_machine }
import ../requests { Request }
import ../samples { ada, all_day, always_away, away, person }
import ./helpers {
  enroll, no_worker_note, numbers_rung, outcomes, pages, post, send_requests, start_worker,
  when_rung,
}

with scenarios

test "the worker tries the person, and then their contacts until one confirms" {
  with_machine(() => {
    when_rung("100", [:sleep(9s), :stdout("human\nkey 1\n"), :sleep(2s), :stdout("machine\n")])
    when_rung("101", [:sleep(9s), :stdout("human\nkey 1")])
    process = start_worker("--tries 2 --retry-after 5m")
    enroll([ada()])
    wait(5m)
    expect numbers_rung() == "100"
    wait(5m)
    expect numbers_rung() == "100 100 101"
    expect Exec.calls[2] == ["dial", "--line=1", "--role=contact", "--number=101", "--about=Ada"]
    expect process.stderr().contains("ada: confirmed")
  })
}

test "the worker calls each day when the hours begin on the agency's clock, except in an absence" {
  with_machine(settings: ["TZ=EST5"], () => {
    when_rung("100", [:sleep(5s), :stdout("human\nkey 1\n")])
    enroll([ada()])
    process = start_worker()
    post([away("ada", 2, 2)])
    for _ in 0..3 {
      move_clock(5h - 2m)
      wait(4m)
      move_clock(19h - 2m)
    }

    expect numbers_rung() == "100 100" and pages().is_empty()
    news = process.stderr().lines().filter(line => not line.contains("called"))
    expect news.map(line => "{line.first_bytes(16)} {line.cut(' ').1 else ""}") == [
      "2027-03-01T14:00 ada: confirmed",
      "2027-03-02T14:00 ada: excused: away",
      "2027-03-03T14:00 ada: confirmed",
    ]
  })
}

test "calling in hangs up a call that's ringing, and ends the search" {
  with_machine(() => {
    enroll([ada()])
    process = start_worker()
    expect run_command("incoming desk --key well --from 100") == CommandResult {}
    wait(1s)
    expect process.stderr().contains("ada: called Ada 100: the worker hung up")
    wait(15m)
    expect numbers_rung() == "100"
  })
}

test "a dialer that hangs or fails doesn't hold its line" {
  with_machine(() => {
    Exec.register("dial", Script { steps: [:sleep(24h)], ignores_signals: true }, ["--number=100"])
    Exec.register("dial", Script { code: 1 }, ["--number=101"])
    enroll([ada()])
    process = start_worker("--tries 1 --lines 1")
    wait(3m)
    expect numbers_rung() == "100 101 102"
    expect process.stderr().contains("called Cy 101: the dialer failed")
  })
}

test "after a crash, the search goes on from where it was" {
  with_machine(() => {
    enroll([ada()])
    first = start_worker("--tries 1")
    wait(40s)
    first.signal(:kill)
    second = start_worker("--tries 1")
    expect numbers_rung() == "100 101 102"
    expect second.stderr().contains("called Cy 101: cut off by a crash")
  })
}

test "someone whose absence is taken back is called once, unless their hours have ended" {
  is_in_hours = each(true, false)
  with_machine(() => {
    home = person("1", "1")
    when_rung("1", [:sleep(5s), :stdout("human\nkey 1\n")])
    enroll([always_away(home)])
    _ = start_worker()
    move_clock(if is_in_hours { 55m } else { 1h })
    for _ in 0..3 {
      enroll([copy home])
      wait(1s)
      expect numbers_rung() == if is_in_hours { "1" } else { "" }
      wait(3s)
    }

    confirmed = if is_in_hours { 1 } else { 0 }
    expect run_command("status desk").stdout
      .contains("0 with staff, 0 open, {confirmed} confirmed, 1 excused")
  })
}

test "an absence that's taken back, and mistyped ids, count the same if no worker was running" {
  with_machine(() => {
    a = all_day("a", "1", ["8"])
    for people in [[always_away(a), all_day("b", "2", ["9"]), all_day("c", "2")][..], [copy a]] {
      expect send_requests(people.map(who => Request.enroll(who)))
        == CommandResult { stderr: no_worker_note }
      wait(1s)
    }

    for call in ["well --from 1", "well", "help --from 1"] {
      expect run_command("incoming desk --key {call} --person b")
        == CommandResult { exit_code: 3, stderr: no_worker_note }
      wait(1s)
    }

    process = start_worker()
    expect outcomes() == [:excused(:away), :with_staff(:help), none, none]
    expect numbers_rung() == "2 1" and not process.stderr().contains("confirmed")
    expect pages() is [text] and text.contains("a (a), 1: the call came from their phone")
  })
}
