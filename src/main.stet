// reassure: places daily check-in calls. README.md describes the commands.
import cli
import io
import system
import ./requests

// Places daily check-in calls to people who live alone.
type Command =
  | send(Send)  // check requests, one line of JSON for each

data Send { file: cli.File? }

Command is cli.Cli
Send is cli.Cli { file as "FILE" }

fn report(exit_code: u8, message: Str) -> u8 {
  io.report(exit_code, "reassure: {system.unquoted_line(message)}")
}

fn send(options: Send) -> u8 {
  input = io.reader_or_stdin(options.file?.path()).read_all()
  _ = requests.parse(input) catch e { return report(2, "line {e.number}: {e.reason}") }
  0
}

fn main() -> u8 {
  command = cli.read<Command>("reassure") catch e { return cli.report(e) }
  match command {
    :send(options) => send(options)
  } catch e {
    report(1, e.unquoted())
  }
}
