// Stopping at a signal.
import exec { Script }
import server/scenarios { run_command, set_disk_fault, wait }
import ../main { with_machine }
import ../requests { Enrollment }
import ../samples { ada, neighbor, person }
import ./helpers {
  enroll, headlines, numbers_rung, pages, saved_cases, shared_lists, start_worker, when_rung,
}

with scenarios

test "a drain lets calls finish, starts no more, and hands everyone else to staff" {
  with_machine(() => {
    when_rung("100", [:sleep(10s), :stdout("human\nkey 1\n")])
    late = Enrollment { ..neighbor("Flo", "400"), hours: samples.hours("17:00", "18:00") }
    enroll([ada(), neighbor("Bo", "200"), neighbor("Eve", "300"), late])
    process = start_worker()
    process.signal(each(:term, :int, :hup))
    wait(2s)
    expect headlines() == ["UNRESOLVED: Eve (Eve)", "WORKER: stopping"]
    expect pages()[1].ends_with("\n  due today at 17:00: Flo (Flo), 400\n")

    expect process.wait_for_exit(25s) == 0
    expect numbers_rung() == "100 200" and process.stderr().contains("ada: confirmed")
    expect pages() is [_, _, bo]
      and bo.contains("called Bo 200: the worker hung up")
      and bo.contains("handed to staff: the worker was stopped")

    // The next run leaves those cases with staff.
    _ = start_worker()
    wait(5m)
    expect numbers_rung() == "100 200" and pages().size == 4 and shared_lists() == ["#3"]
  })
}

test "a worker that always has a call due still drains at a signal" {
  with_machine(() => {
    for number in 0..4 {
      when_rung("{number}", [:sleep(7ms * number)])
      enroll([person("{number}", "{number}")])
    }

    set_disk_fault(:slow(10ms))
    process = start_worker("--lines 4 --tries 9999 --retry-after 1ms")
    process.signal(:term)
    expect process.wait_for_exit(5s) == 0
    expect saved_cases().count(case => case.outcome == :with_staff(:drained)) == 4
  })
}

test "help that's asked for during a drain still reaches staff" {
  with_machine(() => {
    when_rung("100", [:sleep(10s), :stdout("human\nkey 9\n")])
    enroll([ada()])
    process = start_worker()
    process.signal(:term)
    wait(1s)
    expect run_command("incoming desk --key help --from 999").exit_code == 3
    expect process.wait_for_exit(1m) == 0
    expect headlines()[1..]
      == ["HELP NEEDED: 999 called in to ask for help", "HELP NEEDED: Ada (ada)"]
  })
}

test "a drain that can't reach staff says so, and the next run sends the pages" {
  with_machine(() => {
    Exec.register("page", Script { code: 1 }, ["--topic=unresolved"])
    enroll([ada()])
    process = start_worker()
    process.signal(:term)
    expect process.wait_for_exit(90s) == 1
    expect process.stderr().contains("NOT SENT: UNRESOLVED: Ada (ada)")

    Exec.scripts.clear()
    next = start_worker()
    wait(5s)
    expect next.stderr().contains("ada: paged staff: UNRESOLVED")
  })
}
