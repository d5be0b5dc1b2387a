// These tests run the real main on a simulated machine. Each begins on Monday 2027-03-01, just
// after 09:00 UTC.
import server/scenarios { CommandResult, count_files_containing, run_command, set_disk_fault }

with scenarios

fn with_machine(scene: fn()) { scenarios.run(main, autostart: false, scene) }

const ada = `{"type":"enroll","id":"ada","name":"Ada","phone":"100",`
  + `"hours":{"from":"09:00","to":"10:00"},`
  + `"contacts":[{"name":"Cy","phone":"101"},{"name":"Di","phone":"102"}]}`

// ## Sending

test "a file of requests is saved whole, or refused whole" {
  with_machine(() => {
    expect run_command("send desk", input: ada + "\n" + `{"type":"withdraw"}`)
      == CommandResult { exit_code: 2, stderr: "reassure: line 2: id: is needed\n" }
    expect count_files_containing("Ada") == 0
    expect run_command("send desk", input: ada)
      == CommandResult { stderr: "reassure: {no_worker}\n" }
    expect count_files_containing("Ada") == 1
  })
}

test "the phone system is told if a call won't be acted on" {
  with_machine(() => {
    expect run_command("incoming desk --key help --from +100")
      == CommandResult { exit_code: 3, stderr: "reassure: {no_worker}\n" }
    expect run_command("incoming desk --key maybe").exit_code == 2
    set_disk_fault(:full)
    expect run_command("incoming desk --key help").exit_code == 1
  })
}
