// Messages count in the order they were sent, even if the clock is set back between them.
import exec { Script }
import json
import tasks
import server/scenarios { HostProcess, read_file, run_command, wait, write_file }
import ../calls { IncomingCall }
import ../inbox
import ../main { with_machine }
import ../samples { person, withdraw }
import ./helpers {
  Few, answer_after, call_in, close_1, enroll, entries, expect_reminder_after, follow_up_counts,
  hand_a_to_staff, help_from_a, numbers_rung, post, saved_cases, set_clock, staff, start_worker,
  topics_sent, well_from_a,
}

with scenarios

// The clock is set back by five minutes between the two, and a worker is started after them.
fn send_out_of_step(first: Str, second: Str, restart: Str) -> HostProcess {
  is_first_read = each(false, true)
  process = hand_a_to_staff()
  if not is_first_read { process.signal(:kill) }
  set_clock("09:30")
  _ = run_command(first)
  wait(100ms)
  if is_first_read { process.signal(:kill) }
  set_clock("09:25")
  _ = run_command(second)
  set_clock(restart)
  start_worker(pace: :brisk)
}

test "an earlier close doesn't end a request for help, though the clock was set back between them" {
  with_machine(() => {
    process = send_out_of_step(close_1, help_from_a, restart: each("09:27", "09:35"))
    expect topics_sent(process) == ["HELP NEEDED"] and entries()[0].starts_with("[waiting]")
    expect_reminder_after(1.6s)
  })
}

test "a later close does end a request for help, though the clock was set back between them" {
  with_machine(() => {
    _ = send_out_of_step(help_from_a, close_1, restart: each("09:27", "09:35"))
    expect follow_up_counts() == "0 waiting, 0 taken, 1 closed"
  })
}

test "older good news isn't paged with a request for help, though the clock was set back" {
  with_machine(() => {
    Exec.register_once("page", Script { code: 1 }, ["--topic=found_well"])
    process = send_out_of_step(well_from_a, help_from_a, restart: each("09:27", "09:35"))
    wait(15s)
    expect topics_sent(process) == ["HELP NEEDED"]
  })
}

test "later good news is paged, though the clock was set back" {
  with_machine(() => {
    process = send_out_of_step(help_from_a, well_from_a, restart: each("09:27", "09:35"))
    expect topics_sent(process).last() == "FOUND WELL"
  })
}

test "a running worker pages good news that follows help, though the clock was set back" {
  with_machine(() => {
    is_on_a_call = each(false, true)
    if is_on_a_call { Exec.register_once("dial", answer_after(0s, 9)) }
    set_clock("09:30")
    process = hand_a_to_staff()
    if not is_on_a_call { call_in("--key help --from 1") }
    set_clock("09:20")
    call_in("--key well --from 1")
    expect topics_sent(process).last_items(2) == ["HELP NEEDED", "FOUND WELL"]
  })
}

test "a withdrawal doesn't undo a later enrollment, though the clock was set back between them" {
  with_machine(() => {
    set_clock("08:00")
    enroll([person("a", "1", ["8"])])
    start_worker().signal(:kill)
    set_clock("08:30")
    post([withdraw("a")])
    set_clock("08:25")
    enroll([person("a", "1", ["8"])])
    set_clock("09:05")
    _ = start_worker()
    expect numbers_rung() == "1"
  })
}

fn waiting_message() -> Text {
  var paths = List<Text>()
  scenarios.main_host().edit_disk(disk => { paths = disk.files.keys() })
  [name] = paths.filter_map(path => path.cut_text("desk/inbox/").1.map(rest => copy rest))
    else panic("one message is waiting")
  name
}

test "a close or good news that's read late doesn't undo help, whichever way the clock went" {
  command = each(close_1, well_from_a)
  with_machine(() => {
    hand_a_to_staff().signal(:kill)
    set_clock("09:30")
    _ = run_command(command)
    name = waiting_message()
    message = read_file("desk/inbox/{name}") else panic("it's there")
    write_file("desk/inbox/{name}", "\{")
    set_clock(each("09:25", "09:31"))
    _ = run_command(help_from_a)
    set_clock("09:35")
    process = start_worker(pace: :brisk)
    write_file("desk/inbox/{name}", message)
    wait(5s)
    expect read_file("desk/inbox/{name}") is none and entries()[0].starts_with("[waiting]")
    expect topics_sent(process).sorted() == ["HELP NEEDED", "WORKER"]
  })
}

test "good news that's waiting doesn't follow a 9 that's pressed after the clock is set back" {
  with_machine(() => {
    Exec.register("dial", answer_after(10s, 9), ["--number=1"])
    enroll([person("a", "1", ["8"])])
    process = start_worker()
    process.signal(:stop)
    set_clock("09:30")
    _ = run_command(well_from_a)
    set_clock("09:25")
    wait(10s)
    process.signal(:cont)
    wait(1m)
    expect topics_sent(process) == ["HELP NEEDED"]
  })
}

test "good news that was on its way as 9 was pressed isn't paged when it arrives" {
  with_machine(() => {
    Exec.register("dial", answer_after(10s, 9), ["--number=1"])
    enroll([person("a", "1", ["8"])])
    process = start_worker()
    call = IncomingCall { key: :well, from: "1" }
    well = inbox.Message { at: Clock.now(), content: :incoming(call) }
    wait(15s)
    write_file("desk/inbox/{well.at.sort_key()}-0.json", json.encode(well))
    wait(1m)
    expect process.stderr().contains("all is well") and topics_sent(process) == ["HELP NEEDED"]
  })
}

test "callers who ring at the same time after the clock is set back all follow an earlier close" {
  with_machine(() => {
    process = hand_a_to_staff()
    set_clock("09:30")
    staff(close_1)
    process.signal(:stop)
    set_clock("09:25")
    _ = simulate(only: [], () => tasks.map_index(3, _ => run_command(help_from_a)))
    set_clock("09:35")
    process.signal(:cont)
    wait(1s)
    expect topics_sent(process).count(topic => topic == "HELP NEEDED") == 3
    expect entries()[0].starts_with("[waiting]")
  })
}

// ## Generated messages

type Errand = asks_for_help | says_well | takes | closes | withdraws_b | enrolls_b(phone: Few)
type Minute = Int where 10 <= it <= 50

// It's sent at `minute` past nine. If `is_read`, a worker then runs for a moment.
data Sending { errand: Errand, minute: Minute, is_read: Bool }
type Sendings = List<Sending> where 2 <= it.size <= 6

// What the errands come to if they're done in order. It knows nothing of the clock.
data Upshot { standing: Text = "waiting", has_good_news: Bool = false, phone_of_b: Text = "" }

fn Upshot.send(edit self, errand: Errand) {
  match errand {
    :asks_for_help => {
      _ = run_command(help_from_a)
      @standing = "waiting"
      @has_good_news = false
    }
    :says_well => {
      _ = run_command(well_from_a)
      @has_good_news = true
    }
    :takes => if run_command("take desk 1 --by s1").exit_code == 0 and @standing != "closed" {
      @standing = "taken"
    }
    :closes => if run_command(close_1).exit_code == 0 { @standing = "closed" }
    :withdraws_b => {
      post([withdraw("2")])
      @phone_of_b = ""
    }
    :enrolls_b(phone) => {
      @phone_of_b = "2{phone}"
      enroll([person("2", @phone_of_b, from: "12:00", to: "13:00")])
    }
  }
}

test "messages count in the order they were sent, whatever the clock said and whenever they're read" (
  sendings: Sendings,
  restart: Minute,
) {
  with_machine(() => {
    Exec.register("page", Script { code: 1 }, ["--topic=found_well"])
    hand_a_to_staff().signal(:kill)
    var upshot = Upshot {}
    for sending in sendings {
      set_clock("09:{sending.minute}")
      upshot.send(sending.errand)
      if sending.is_read { start_worker().signal(:kill) }
    }

    set_clock("09:{restart}")
    _ = start_worker()
    expect entries() is [entry] and entry.starts_with("[{upshot.standing}]")
    expect saved_cases()[0].unsent.has(:found_well) == upshot.has_good_news
    set_clock("12:00")
    expect numbers_rung().trim_prefix("1 8").trim() == upshot.phone_of_b
  })
}
