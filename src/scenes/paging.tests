// Getting requests for help and unresolved cases to staff.
import exec { Script }
import sim
import tasks
import server/scenarios { move_clock, run_command, wait }
import ../main { with_machine }
import ../samples { ada, crowd, neighbor, person, withdraw }
import ./helpers {
  enroll, enroll_with_shared_phone, headlines, numbers_rung, outcomes, pages, post, start_worker,
  when_rung,
}

with scenarios

test "a case that nobody confirms goes to staff with its history" {
  with_machine(() => {
    when_rung("101", [:sleep(30s), :stdout("machine\nkey 1\n")])
    enroll([ada()])
    _ = start_worker("--tries 1")
    wait(5m)
    expect pages() is [text] and text == """
      UNRESOLVED: Ada (ada), 100, due 2027-03-01, #1
        contacts: Cy 101, Di 102
        Mar 1 09:00:00 called Ada 100: no answer
        Mar 1 09:00:30 called Cy 101: a machine answered, 1 was pressed
        Mar 1 09:01:00 called Di 102: no answer
        Mar 1 09:01:30 handed to staff: everyone was tried, and nobody confirmed

      """
  })
}

test "help reaches staff while the only line is busy" {
  with_machine(() => {
    when_rung("100", [:sleep(10s), :stdout("human\nkey 9\n"), :sleep(90s)])
    enroll([ada(), neighbor("Bo", "200")])
    _ = start_worker("--lines 1")
    _ = run_command("incoming desk --key help --from 200")
    wait(1s)
    expect headlines() == ["HELP NEEDED: Bo (Bo)"]
    wait(10s)
    expect headlines() == ["HELP NEEDED: Bo (Bo)", "HELP NEEDED: Ada (ada)"]
    wait(5m)
    expect numbers_rung() == "100"
    expect headlines()[2..] == ["STILL WAITING: Bo (Bo)", "STILL WAITING: Ada (ada)"]
  })
}

test "help reaches staff at once while other pages hang, and more of them wait" {
  with_machine(() => {
    Exec.register("page", Script { steps: [:read_to_end, :sleep(24h)] }, ["--topic=unresolved"])
    enroll(crowd(30))
    process = start_worker("--lines 30 --tries 1")
    wait(35s)
    if each(false, true) { process.signal(:term) }
    expect pages().size == 4

    _ = run_command("incoming desk --key help --from 29")
    wait(500ms)
    expect headlines()[4..] == ["HELP NEEDED: 29 (29)"]
  })
}

test "a page is sent until it gets through, even across a crash" {
  with_machine(() => {
    Exec.register_once("page", Script { steps: [:read_to_end], code: 1 })
    for _ in 0..2 {
      Exec.register_once("page", Script { steps: [:read_to_end, :sleep(24h)] })
    }

    first = start_worker()
    _ = run_command("incoming desk --key help")
    wait(55s)
    expect pages().size == 3
    first.signal(:kill)
    _ = start_worker()
    wait(5m)
    expect pages().size == 4 and pages().all(text => text.starts_with("HELP NEEDED"))
  })
}

test "an idle worker wakes for a failed page's retry on time, even if the clock is set back" {
  with_machine(() => {
    sim.set_max_delay(0ms)
    Exec.register_once("page", Script { steps: [:read_to_end], code: 1 })
    _ = start_worker()
    _ = run_command("incoming desk --key help")
    wait(5s)
    move_clock(each(0s, -1h))
    wait(4.9s)
    expect pages().size == 1
    wait(200ms)
    expect pages().size == 2
  })
}

test "a request for help that fits no case is in the log, and so is its page" {
  with_machine(() => {
    enroll([person("1", "1", from: "12:00", to: "13:00")])
    process = start_worker()
    _ = run_command("incoming desk --key help --from 1")
    wait(5s)
    expect process.stderr().lines() is [asked, paged]
      and asked.ends_with(" 1 called in to ask for help, which fits no case")
      and paged.ends_with(
        " paged staff: HELP NEEDED: 1 called in to ask for help, Mar 1 09:00:01, #1"
      )
  })
}

test "callers who ring at the same time all reach staff, once each" {
  with_machine(() => {
    _ = start_worker()
    _ = simulate(only: [], () => {
      tasks.map_index(3, caller => run_command("incoming desk --key help --from {caller}"))
    })

    wait(5s)
    expect pages().map(text => copy text.words().list()[2]).sorted() == ["0", "1", "2"]
  })
}

test "a page for help names both the person whose id was given and the one whose phone it was" {
  with_machine(() => {
    enroll_with_shared_phone()
    _ = start_worker("--tries 1")
    _ = run_command("incoming desk --key help --from 1 --person b")
    wait(5s)
    expect outcomes() == [none, :with_staff(:help), none]
    expect pages() is [text] and text == """
      HELP NEEDED: b (b), 2, due 2027-03-01, #2
        contacts: c9 9
        may concern a (a), 1: the call came from their phone
          contacts: c8 8
        Mar 1 09:00:00 called b 2: still on the line
        Mar 1 09:00:01 1 called in about b to ask for help
        Mar 1 09:00:01 handed to staff: help was asked for

      """
    wait(30s)
    expect numbers_rung().contains("8")
  })
}

test "that page names whose phone it was even after a crash and a withdrawal, and later ones don't" {
  with_machine(() => {
    Exec.register_once("page", Script { steps: [:read_to_end], code: 1 })
    enroll_with_shared_phone()
    first = start_worker()
    _ = run_command("incoming desk --key help --from 1 --person b")
    wait(1s)
    first.signal(:kill)
    post([withdraw("a")])
    _ = start_worker()
    for key in ["well", "help"] {
      wait(2s)
      _ = run_command("incoming desk --key {key} --from 9 --person b")
    }

    wait(2s)
    expect pages().map(text => text.contains("a (a), 1")) == [true, true, false, false]
  })
}
