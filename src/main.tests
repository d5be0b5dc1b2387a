// These tests run the real main on a simulated machine.
import server/scenarios { CommandResult, run_command }

with scenarios

test "send refuses a bad request" {
  scenarios.run(main, autostart: false, () => {
    expect run_command("send", input: `{"type":"withdraw","id":"ada"}`) == CommandResult {}
    expect run_command("send", input: `{"type":"withdraw"}`)
      == CommandResult { exit_code: 2, stderr: "reassure: line 1: id: is needed\n" }
  })
}
