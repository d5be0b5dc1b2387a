// The worker's standard error. What its reader isn't ready for is kept until later, so that a
// reader that stalls never holds up a call or a page.
import net
import system
import tasks

// That's several days' lines for 10,000 people.
const max_unwritten_bytes = 16 << 20

// How long a worker that's exiting waits for the reader.
const finish_time = 5s

pub type Logger {
  stream: net.ConnId?,  // none if the system can't open it that way
  unwritten: List<u8> = [],
  pub readonly has_overflowed: Bool = false,  // since the reader last caught up
}

pub fn Logger.new() -> Logger {
  :ok(stream) = Exec.standard_stream(:error) else return Logger { stream: none }
  Logger { stream }
}

pub fn Logger.line(edit self, message: Str) {
  @add("{Clock.now()} {system.unquoted_line(message)}\n")
}

pub fn Logger.add(edit self, output: [u8]) {
  if @unwritten.size < max_unwritten_bytes {
    @unwritten.extend(output)
  } else {
    @has_overflowed = true
  }

  @write_some()
}

// Writes as much as there's room for.
pub fn Logger.write_some(edit self) {
  if @unwritten.is_empty() { return }
  if @stream is some(stream) and Net.write_some(stream, @unwritten) is :sent(count) {
    @unwritten.remove_range(0, count)
  } else {
    write_plainly(@unwritten)
    @unwritten.clear()
  }

  if @unwritten.is_empty() { @has_overflowed = false }
}

// This is for when the stream couldn't be opened, or has failed, as on a disk that was full.
// There's nowhere to report another failure.
fn write_plainly(output: [u8]) { _ = Stderr.write(output) }

// Waits until there's something to write and room for it, or the task is canceled.
pub fn Logger.wait_for_room(self) {
  var waiting = List<net.ConnId>()
  if @stream is some(stream) and not @unwritten.is_empty() { waiting.push(stream) }
  _ = Net.wait_for_any([], waiting)
}

pub fn Logger.finish(take self) {
  stream = @stream else return
  _ = tasks.limit_waits(finish_time, () => Net.write(stream, @unwritten))
}
