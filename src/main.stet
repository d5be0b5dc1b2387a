// reassure: places daily check-in calls. README.md describes the commands.
import cli
import io
import sockets
import system
import zone
import ./calls { IncomingCall, Key }
import ./cases { Case }
import ./desk { Agency, Desk, Lines }
import ./follow_ups { Action, Deed, Note, Timing }
import ./inbox { Inbox }
import ./phones { CountryCode }
import ./requests { Name }
import ./schedule { Policy, SearchTime, Tries }
import ./store { Store }
import ./wording
import ./worker

// These are the only routes by which a case can change in each way, so their claims can't be
// bypassed.
claim never uses Case.start_call except [Desk.start_call]
claim never uses Case.hear except [Desk.hear]
claim never uses Case.end_call except [Desk.end_call]
claim never uses Case.take_incoming except [Desk.apply_incoming]
claim never uses Case.hand_to_staff except [Desk.review, Desk.open_due_cases, Desk.drain]
claim never uses Case.excuse except [Desk.open_due_cases, Desk.take_requests]
claim never uses Case.update_person except [Desk.update_cases]
claim never uses Case.add_phone_owners except [Desk.apply_incoming]
claim never uses Case.hold_back_news except [Desk.hear, Desk.apply_incoming]
claim never uses Case.mark_paged except [Desk.mark_paged]
claim never uses Desk.mark_paged except [worker.Worker.end_pager]
claim never uses Desk.hear except [worker.Worker.hear]
claim never uses Desk.end_call except [worker.Worker.handle, worker.Worker.end_lost_calls]
claim never uses Desk.take_incoming except [worker.Worker.apply]
claim never uses Desk.take_action except [worker.Worker.apply]
claim never uses Desk.mark_reminded except [worker.Worker.end_pager]

// Places daily check-in calls to people who live alone.
type Command =
  | run(folder: cli.File, Run)  // make the calls
  | send(folder: cli.File, Send)  // pass on requests, one line of JSON for each
  | incoming(folder: cli.File, Incoming)  // pass on a call that has come in
  | status(folder: cli.File)  // show the follow-ups, and the cases since yesterday
  | take_up(folder: cli.File, number: Int, Take)  // say who is dealing with a follow-up
  | close(folder: cli.File, number: Int, Close)  // end a follow-up, and say what was found

data Run {
  dialer: cli.Setting,           // the program that places one call
  pager: cli.Setting,            // the program that gets a message to staff
  lines: Lines = 2,              // how many calls can be made at once
  tries: Tries = 3,              // how often to phone someone before their contacts
  retry_after: Period = 10m,     // the least time between those tries
  search_time: SearchTime = 1h,  // how long after someone's hours their case goes to staff
  call_time: Period = 2m,        // when to hang up a call that's still going
  drain_time: Period = 20s,      // how long calls may go on after a signal to stop
  remind_after: Period = 5m,     // how long a follow-up waits before staff are reminded of it
  visit_time: Period = 1h,       // how long a follow-up stays taken if it isn't closed
  country_code: CountryCode?,    // what goes in front of a number that's all digits, such as 44
}

type Period = Duration where it > 0s

data Send { file: cli.File? }

data Incoming {
  key: Key,       // what the caller chose
  from: Text?,    // the caller's number
  person: Text?,  // the id of the person that it's about, if the caller gave one
}

data Take {
  by: Name,  // who is dealing with it
}

data Close {
  by: Name,    // who dealt with it
  note: Note,  // what was found
}

Command is cli.Cli { take_up as "take" }
Take is cli.Cli { by as "--by NAME" }
Close is cli.Cli { by as "--by NAME", note as "--note TEXT" }
Send is cli.Cli { file as "FILE" }

Run is cli.Cli {
  dialer as "--dialer PROGRAM", pager as "--pager PROGRAM", country_code as "--country-code CODE"
}

Incoming is cli.Cli {
  key as "--key", from as "--from NUMBER", person as "--person ID"
}

const no_worker = "saved, but no worker is running to act on it"

fn report(exit_code: u8, message: Str) -> u8 {
  io.report(exit_code, "reassure: {system.unquoted_line(message)}")
}

fn run(top: Path, options: Run) -> u8 {
  local = zone.local(system.time_zone())
  box = Inbox.open(top)
  _lock = io.lock("{top}/worker.lock", 0s) catch io.Error { reason: :busy, .. } {
    return report(1, "another worker is using {top.display()}")
  }

  Run { dialer, pager, lines, tries, retry_after, search_time, call_time, drain_time, .. } = options
  timing = Timing { remind_after: options.remind_after, visit_time: options.visit_time }
  policy = Policy { tries, retry_after, search_time, country_code: options.country_code }
  agency = Agency { local, lines, policy, timing }
  settings = worker.Options { agency, dialer, pager, call_time, drain_time }
  sockets.receive_signals([:term, :int, :hup], signals => {
    if worker.run(top, box, settings, signals) { 0 } else { 1 }
  })
}

fn send(top: Path, options: Send) -> u8 {
  input = io.reader_or_stdin(options.file?.path()).read_all()
  batch = requests.parse(input) catch e { return report(2, "line {e.number}: {e.reason}") }
  box = Inbox.open(top)
  box.post(:requests(batch))
  if box.is_attended() { 0 } else { report(0, no_worker) }
}

// A call can't wait for a worker to start, so the phone system is told if there's none.
fn incoming(top: Path, options: Incoming) -> u8 {
  box = Inbox.open(top)
  box.post(:incoming(IncomingCall { key: options.key, from: options.from, person: options.person }))
  if box.is_attended() { 0 } else { report(3, no_worker) }
}

fn send_action(top: Path, number: Int, by: Name, take deed: Deed) -> u8 {
  state = Store.new(top).load()
  follow_up = state.desk.follow_ups.all.get(number)
    else return report(2, "no follow-up has the number {number}")
  if follow_up.standing() is :closed { return report(2, "follow-up #{number} is already closed") }

  box = Inbox.open(top)
  box.post(:action(Action { number, by, deed, requests_seen: follow_up.requests }))
  if box.is_attended() { 0 } else { report(0, no_worker) }
}

fn status(top: Path) -> u8 {
  if not io.exists("{top}/inbox") { return report(1, "{top.display()} isn't a worker's folder") }
  local = zone.local(system.time_zone())
  worker_is = if Inbox.open(top).is_attended() { "running" } else { "not running" }
  text = wording.status_text(Store.new(top).load().desk, Clock.now(), local)
  io.write_stdout("The worker is {worker_is}.\n{text}")
  0
}

fn main() -> u8 {
  command = cli.read<Command>("reassure") catch e {
    if "{e.name}" == "NUMBER" { return report(2, "give a follow-up's number, without its #") }
    return cli.report(e)
  }

  match command {
    :run(folder, options) => run(folder.path(), options)
    :send(folder, options) => send(folder.path(), options)
    :status(folder) => status(folder.path())
    :incoming(folder, options) => incoming(folder.path(), options)
    :take_up(folder, number, options) => send_action(folder.path(), number, options.by, :took)
    :close(folder, number, options) =>
      send_action(folder.path(), number, options.by, :closed(options.note))
  } catch e {
    match e {
      io.Error(failure) => report(1, failure.unquoted())
      zone.UnknownZone(failure) => report(2, "{failure}")
    }
  }
}
