// What the tests in this folder share. They run the real main on a simulated machine, and each
// begins on Monday 2027-03-01, just after 09:00 UTC.
import bytes
import exec { Script, ScriptStep }
import json
import sim
import server/scenarios {
  CommandResult, HostProcess, move_clock, read_file_bytes, run_command, start_command, wait,
}
import ../calls
import ../cases { Case }
import ../requests { Enrollment, Request }
import ../samples { all_day, person }
import ../store

with scenarios

// ## Running the program

const short_waits = "--tries 1 --retry-after 1s --remind-after 2s --visit-time 5s"

// `ring` and `page` are how long an unanswered call and a page take. `head_start` is how long the
// worker has run when `start_worker` returns.
pub table Pace | ring: Duration | page: Duration | head_start: Duration | options: Str {
  usual        | 30s            | 1s             | 1s                   | ""
  brisk        | 0s             | 10ms           | 500ms                | short_waits
}

pub fn start_worker(options: Str = "", pace: Pace = :usual) -> HostProcess {
  if pace is :brisk { sim.set_max_delay(0ms) }
  Exec.register("dial", Script { steps: [:sleep(pace.ring), :stdout("no-answer\n")] })
  Exec.register("page", Script { steps: [:read_to_end, :sleep(pace.page)] })
  process = start_command("run desk --dialer dial --pager page {pace.options} {options}")
  wait(pace.head_start)
  process
}

pub fn send_requests(batch: [Request]) -> CommandResult {
  run_command("send desk", input: batch.map(request => json.encode(request)).join("\n"))
}

pub fn post(batch: [Request]) { expect send_requests(batch).exit_code == 0 }
pub fn enroll(people: [Enrollment]) { post(people.map(who => Request.enroll(who))) }

pub fn call_in(options: Str) {
  _ = run_command("incoming desk {options}")
  wait(2s)
}

// A moment passes first, so that it's later than whatever came before.
pub fn staff(command: Str) {
  wait(10ms)
  expect run_command(command).exit_code == 0
  wait(10ms)
}

// Sets the clock, and gives a worker a second to notice.
pub fn set_clock(time: Str, day: Int = 1) {
  move_clock(samples.at(time, day) - Clock.now())
  wait(1s)
}

pub const help_from_a = "incoming desk --key help --from 1"
pub const well_from_a = "incoming desk --key well --from 1"
pub const close_1 = "close desk 1 --by s1 --note well"

pub const no_worker_note = "reassure: saved, but no worker is running to act on it\n"

// ## Scripting the phones

// Says what happens whenever this number is rung. Any other number rings unanswered.
pub fn when_rung(number: Str, steps: List<ScriptStep>) {
  Exec.register("dial", Script { steps }, ["--number={number}"])
}

pub fn answer_after(time: Duration, key: Int) -> Script {
  Script { steps: [:sleep(time), :stdout("human\nkey {key}\n")] }
}

// ## Seeing what happened

pub fn numbers_rung() -> Text {
  Exec.calls
    .filter(words => words[0] == "dial")
    .map(words => words[3].trim_prefix("--number="))
    .join(" ")
}

// Returns each text that the pager has been run with, or just those with this topic.
pub fn pages(topic: Str? = none) -> List<Text> {
  var texts = List<Text>()
  for number, words in copy Exec.calls {
    is_wanted = if topic is some(name) {
      words == ["page", "--topic={name}"]
    } else {
      words[0] == "page"
    }

    if is_wanted { texts.push(Exec.stdin_of(number)) }
  }

  texts
}

pub fn reminders(topic: Str) -> List<Text> {
  pages(topic).filter(text => text.starts_with("STILL WAITING"))
}

pub fn headlines() -> List<Text> { pages().map(text => copy text.cut(',').0) }

pub fn topics_sent(process: HostProcess) -> List<Text> {
  process.stderr().lines().filter_map(line => {
    line.cut_text("paged staff: ").1.map(page => copy page.cut(':').0)
  })
}

pub fn is_about_number(text: Str, number: Int) -> Bool { text.cut('\n').0.ends_with(", #{number}") }

// Waits for `time`, and checks that just one reminder for help comes, in the last 200 ms.
pub fn expect_reminder_after(time: Duration, number: Int = 1) {
  count = reminders("help").size
  wait(time - 200ms)
  expect reminders("help").size == count
  wait(200ms)
  expect reminders("help")[count..] is [text] and is_about_number(text, number)
}

// The numbers in each shared reminder.
pub fn shared_lists() -> List<Text> {
  reminders("unresolved").map(text => text.words().filter(word => word.starts_with("#")).join(" "))
}

pub fn status_lines() -> List<Text> {
  run_command("status desk").stdout.lines().map(line => copy line)
}

pub fn entries() -> List<Text> { status_lines().filter(line => line.starts_with("[")) }

pub fn follow_up_counts() -> Text { status_lines()[4].trim_prefix("Follow-ups: ") }

pub fn saved_cases() -> List<Case> {
  saved = read_file_bytes("desk/state") else panic("the worker has saved")
  state = bytes.try_decode<store.State>(saved) else panic("the state reads back")
  state.desk.cases
}

pub fn outcomes() -> List<cases.Outcome?> { saved_cases().map(case => case.outcome) }

// A call that has ended. `id` is whom it was about.
pub data Made { id: Text, callee: calls.Callee, from: Moment, to: Moment }

pub fn calls_made(case: Case) -> List<Made> {
  case.history.filter_map(entry => {
    :called(call, _) = entry.event else return none
    Made { id: case.person.id, callee: call.callee, from: call.started, to: entry.at }
  })
}

// ## Common beginnings

// a has a contact at 8, and b has one at 9. b and c share the number 2.
pub fn enroll_with_shared_phone() {
  enroll([all_day("a", "1", ["8"]), all_day("b", "2", ["9"]), all_day("c", "2")])
}

// a is with staff as #1.
pub fn hand_a_to_staff() -> HostProcess {
  enroll([person("a", "1", ["8"])])
  start_worker(pace: :brisk)
}

pub fn a_presses_9() {
  Exec.register_once("dial", Script { steps: [:stdout("human\nkey 9\n")] }, ["--number=1"])
  enroll([all_day("a", "1")])
}

// ## For generated tests

pub type Few = Int where 1 <= it <= 4
