// What the commands accept and refuse. The tests of a running worker are in scenes/, by subject.
import server/scenarios {
  CommandResult, count_files_containing, read_file, run_command, set_disk_fault, write_file,
}
import ./samples { person, withdraw }
import ./scenes/helpers {
  Pace, help_from_a, no_worker_note, send_requests, start_worker, status_lines, well_from_a,
}

with scenarios

// Runs the real main on a simulated machine. `settings` are its environment variables.
pub fn with_machine(settings: [Str] = [], scene: fn()) {
  scenarios.run(main, autostart: false, settings: settings, scene)
}

test "a file of requests is saved whole, or refused whole" {
  line = `{"type":"enroll","id":"ada","name":"Ada","phone":"100",`
    + `"hours":{"from":"09:00","to":"10:00"},`
    + `"contacts":[{"name":"Cy","phone":"101"},{"name":"Di","phone":"102"}]}`
  with_machine(() => {
    expect run_command("send desk", input: line + "\n" + `{"type":"withdraw"}`)
      == CommandResult { exit_code: 2, stderr: "reassure: line 2: id: is needed\n" }
    expect count_files_containing("Ada") == 0
    expect run_command("send desk", input: line) == CommandResult { stderr: no_worker_note }
    expect count_files_containing("Ada") == 1
  })
}

test "a misspelled field, or routines that fill the hours, are refused before a folder is made" {
  start = `{"type": "enroll", "id": "a", "name": "a", "phone": "1", `
    + `"hours": {"from": "09:00", "to": "10:00"}`
  (input, word) = each(
    (start + "}\n\n" + start + `, "contact": [{"name": "c8", "phone": "8"}]}`, "line 3"),
    (
      start
        + `, "routines": [{"from": "08:30", "to": "09:30"}, `
        + `{"from": "09:30", "to": "10:00", "days": ["sun"]}]}`,
      "routines",
    ),
  )
  with_machine(() => {
    sent = run_command("send desk", input: input)
    expect sent.exit_code == 2 and sent.stdout == "" and sent.stderr.contains(word)
    status = run_command("status desk")
    expect status.exit_code == 1 and status.stdout == "" and status.stderr.contains("folder")
  })
}

test "the phone system is told if a call won't be acted on" {
  with_machine(() => {
    expect run_command("incoming desk --key help --from +100")
      == CommandResult { exit_code: 3, stderr: no_worker_note }
    expect run_command("incoming desk --key maybe").exit_code == 2
    set_disk_fault(:full)
    expect run_command("incoming desk --key help").exit_code == 1
  })
}

test "a request for help is saved even if the state can't be read" {
  with_machine(() => {
    write_file(each("desk/state", "desk/state/x"), "damaged")
    expect run_command(each(help_from_a, "incoming desk --key help"))
      == CommandResult { exit_code: 3, stderr: no_worker_note }
    expect count_files_containing("incoming") == 1
  })
}

test "messages wait for a worker, and until then there's nothing to show or to close" {
  with_machine(() => {
    expect send_requests([:enroll(person("a", "1", ["8"]))])
      == CommandResult { stderr: no_worker_note }
    for command in [well_from_a, help_from_a] {
      expect run_command(command) == CommandResult { exit_code: 3, stderr: no_worker_note }
    }

    expect send_requests([withdraw("a"), :enroll(person("a", "2", ["9"]))])
      == CommandResult { stderr: no_worker_note }
    refused = run_command("close desk 1 --by s1 --note 'at home and well'")
    expect refused.exit_code == 2 and refused.stdout == "" and refused.stderr.contains("follow-up")
    expect status_lines() == [
      "The worker is not running.",
      "Cases since yesterday: 0 with staff, 0 open, 0 confirmed, 0 excused",
      "Calls in progress: 0",
      "Pages not yet sent: 0",
      "Follow-ups: 0 waiting, 0 taken, 0 closed",
    ]
  })
}

test "a search can't last more than 12 hours" {
  with_machine(() => {
    result = run_command("run desk --dialer true --pager true --search-time 13h")
    expect result.exit_code == 2 and result.stdout == "" and result.stderr.contains("search-time")
  })
}

test "a wait for a reminder or a visit has to be above zero" {
  option = each("--remind-after", "--visit-time")
  with_machine(() => {
    result = run_command("run desk --dialer true --pager true {Pace.brisk.options} {option} 0s")
    expect result.exit_code == 2 and result.stdout == "" and result.stderr.contains(option)
  })
}

test "a worker won't start beside another, or on a state that it can't read" {
  with_machine(() => {
    first = start_worker()
    expect run_command("run desk --dialer dial --pager page")
      == CommandResult { exit_code: 1, stderr: "reassure: another worker is using desk\n" }
    first.signal(:kill)
    write_file("desk/state", "damaged")
    result = run_command("run desk --dialer dial --pager page")
    expect result.exit_code == 1 and result.stdout == "" and result.stderr.contains("state")
    expect read_file("desk/state") == "damaged"
  })
}
