// The operator's dialer, which runs once for each call and holds its line until it exits.
import cli
import exec { any_argument }
import streams { LineReader }
import ./calls { Call, Ending, Signal }
import ./phones { CountryCode, full_form }

// It's sent SIGTERM to hang up, and is killed if that takes too long.
pub const hang_up_time = 3s
pub const hang_up = exec.StopOptions { grace: hang_up_time }

// A longer line isn't a signal, so it needn't be kept.
const max_line_bytes = 1024

// `about` is the name of the person that the call is for.
pub fn start(program: cli.Setting, call: Call, about: Str, code: CountryCode?) -> exec.StartResult {
  role = any_argument(call.callee.role.name)
  number = any_argument(full_form(call.callee.phone, code))
  exec.start(
    "{program.setting()} --line={call.line} --role={role} --number={number} --about={any_argument(about)}",
    // In a tree, nothing that it starts can stay on the line after it, or after the worker.
    exec.Start { output: :pipe, error: :pipe, group: :tree(0s) },
  )
}

// Turns one dialer's output into signals as it arrives.
pub type Listener { lines: LineReader }

pub fn Listener.new() -> Listener { Listener { lines: LineReader.new(max_line_bytes) } }

pub fn Listener.read(edit self, take output: List<u8>, has_ended: Bool) -> List<Signal> {
  var signals = List<Signal>()
  loop {
    has_line = @lines.next_from_buffer(edit output, has_ended) catch streams.LineTooLong(_) {
      continue
    }

    if not has_line { return signals }
    if calls.parse_signal(@lines.line()) is some(signal) { signals.push(signal) }
  }
}

pub table ending(status: exec.ExitStatus) -> Ending {
  :exited(0)              => :finished
  :timed_out or :canceled => :hung_up
  else                    => :dialer_failed
}
