// Dialing and matching numbers under `--country-code`.
import server/scenarios { CommandResult, run_command, wait }
import ../main { with_machine }
import ../samples { all_day }
import ./helpers {
  call_in, enroll, headlines, no_worker_note, numbers_rung, outcomes, pages, send_requests,
  start_worker,
}

with scenarios

test "a country code is one to three digits, and doesn't begin with 0" {
  code = each("+1", "044", "1234", "uk", "0", "-1", "''", "' 1'", "٤")
  with_machine(() => {
    expect send_requests([:enroll(all_day("a", "5550151", ["+442079460000"]))])
      == CommandResult { stderr: no_worker_note }
    result = run_command("run desk --dialer true --pager true --country-code {code}")
    expect result.exit_code == 2 and result.stdout == "" and result.stderr.contains("country-code")

    other = run_command("run desk --dialer true --pager true --country-code 353 --retry-after 0s")
    expect other.exit_code == 2 and other.stdout == "" and other.stderr.contains("retry-after")
    expect run_command("incoming desk --key well --from +15550151")
      == CommandResult { exit_code: 3, stderr: no_worker_note }
  })
}

test "the dialer gets full forms, and staff see numbers as they were enrolled" {
  with_machine(() => {
    enroll([all_day("a", "5550151", ["5550161", "+442079460000"])])
    process = start_worker("--country-code 1 --tries 1")
    wait(2m)
    expect numbers_rung() == "+15550151 +15550161 +442079460000"
    expect headlines() == ["UNRESOLVED: a (a)"]
    for text in [pages()[0], run_command("status desk").stdout, process.stderr()] {
      expect text.contains(" 5550151") and text.contains(" 5550161") and not text.contains("+1")
    }
  })
}

test "a number that's spelled two ways is rung on one line at a time, unless there's no code" {
  (option, at_first, in_all) = each(
    ("--country-code 1", "+15550151", "+15550151 +15550151"),
    ("", "5550151 +15550151", "5550151 +15550151"),
  )
  with_machine(() => {
    enroll([all_day("a", "5550151"), all_day("b", "+15550151")])
    _ = start_worker(option)
    wait(28s)
    expect numbers_rung() == at_first
    wait(2s)
    expect numbers_rung() == in_all
  })
}

test "a caller is matched whichever side has the country code, and is shown as they came in" {
  with_machine(() => {
    enroll([all_day("a", "5550151"), all_day("b", "+15550152")])
    _ = start_worker("--country-code 1")
    wait(1m)
    call_in("--key well --from +15550151")
    expect outcomes() == [:confirmed, none]
    call_in("--key well --from 5550152")
    expect outcomes() == [:confirmed, :confirmed]
    for from in ["+15550151", "5550152"] {
      expect run_command("status desk").stdout.contains(" {from} called in to say that all is well")
    }
  })
}

test "an id only confirms from a number with the full form of their own or a contact's" {
  with_machine(() => {
    enroll([all_day("a", "5550151", ["5550161"])])
    _ = start_worker("--country-code 1")
    for from in ["+445550151", "15550151", "anonymous"] {
      call_in("--key well --person a --from {from}")
      expect outcomes() == [none]
    }

    call_in("--key well --person a --from +15550161")
    expect outcomes() == [:confirmed] and numbers_rung() == "+15550151"
  })
}

const from_phone_of_a = "may concern a (a), 5550151: the call came from their phone\n"

test "help from a number with the country code names the owner of the phone" {
  gives_id = each(false, true)
  with_machine(() => {
    enroll([all_day("a", "5550151"), all_day("b", "5550152")])
    _ = start_worker("--country-code 1")
    call_in("--key help --from +15550151 {if gives_id { "--person b" } else { "" }}")
    if gives_id {
      expect outcomes() == [none, :with_staff(:help)] and headlines() == ["HELP NEEDED: b (b)"]
      expect pages()[0].contains(from_phone_of_a)
    } else {
      expect outcomes() == [:with_staff(:help), none] and headlines() == ["HELP NEEDED: a (a)"]
    }
  })
}

test "help that fits no case says whose phone it was, in status too, and after the code is dropped" {
  with_machine(() => {
    enroll([all_day("a", "5550151"), all_day("b", "5550152", ["+15550151"])])
    first = start_worker("--country-code 1")
    call_in("--key help --from +15550151 --person nobody")
    first.signal(:kill)
    _ = start_worker("--remind-after 2s")
    wait(2s)
    expect pages() is [_, _]
    for text in pages() + [run_command("status desk").stdout] {
      expect text.contains(from_phone_of_a) and text.contains("may concern b (b), 5550152\n")
    }
  })
}

test "a leading 0 gives way to the country code" {
  with_machine(() => {
    enroll([all_day("a", "02079460001")])
    _ = start_worker("--country-code 44")
    call_in("--key well --from +442079460001")
    expect numbers_rung() == "+442079460001" and outcomes() == [:confirmed]
  })
}

test "a new country code applies to an open case, and to a call that came while no worker ran" {
  with_machine(() => {
    enroll([all_day("a", "5550151")])
    first = start_worker()
    wait(1m)
    call_in("--key well --from +15550151")
    expect numbers_rung() == "5550151" and outcomes() == [none]

    first.signal(:kill)
    call_in("--key well --from +15550151")
    _ = start_worker("--country-code 1")
    expect outcomes() == [:confirmed]
  })
}

test "an open case is dialed and matched by the running worker's code, if it's changed or dropped" {
  (option, number) = each(("--country-code 44", "+445550151"), ("", "5550151"))
  with_machine(() => {
    enroll([all_day("a", "5550151")])
    start_worker("--country-code 1").signal(:kill)
    _ = start_worker("--retry-after 1ms {option}")
    call_in("--key well --from +15550151")
    expect numbers_rung() == "+15550151 {number}" and outcomes() == [none]
    call_in("--key well --from {number}")
    expect outcomes() == [:confirmed]
  })
}

test "a contact who's listed both ways is called once, unless there's no code" {
  (option, rung) = each(("--country-code 1", "+15 +16 +17"), ("", "5 6 +16 7"))
  with_machine(() => {
    enroll([all_day("a", "5", ["6", "+16", "7"])])
    _ = start_worker("--tries 1 {option}")
    wait(3m)
    expect numbers_rung() == rung and headlines() == ["UNRESOLVED: a (a)"]
  })
}

test "a contact can call back with the country code, even if they were rung before it was added" {
  is_restarted = each(false, true)
  with_machine(() => {
    enroll([all_day("a", "5", ["6", "7"])])
    first = start_worker("--tries 1 {if is_restarted { "" } else { "--country-code 1" }}")
    wait(40s)
    if is_restarted {
      first.signal(:kill)
      _ = start_worker("--tries 1 --country-code 1")
    }

    call_in("--key well --from +16")
    expect numbers_rung() == if is_restarted { "5 6 +17" } else { "+15 +16" }
    expect outcomes() == [:confirmed]
  })
}
