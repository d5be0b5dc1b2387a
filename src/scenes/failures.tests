// Crashes, outages and a disk that fails.
import server/scenarios {
  move_clock, power_loss, read_file, run_command, set_disk_fault, start_command, wait, write_file,
}
import ../main { with_machine }
import ../requests { Contact, Enrollment }
import ../samples { ada, away, person, withdraw }
import ./helpers {
  Pace, enroll, entries, headlines, numbers_rung, pages, post, reminders, start_worker,
  status_lines, when_rung,
}

with scenarios

test "with a full disk, staff are told once, and the calls and the pages go on" {
  with_machine(() => {
    when_rung("101", [:sleep(5s), :stdout("human\nkey 9\n")])
    enroll([ada()])
    process = start_worker("--tries 1")
    set_disk_fault(:full)
    wait(2m)
    expect headlines() == ["WORKER: can't save", "HELP NEEDED: Ada (ada)"]

    has_room = each(false, true)
    if has_room { set_disk_fault(:ok) }
    process.signal(:term)
    expect process.wait_for_exit(1m) == if has_room { 0 } else { 1 }
  })
}

test "a message that can't be read is left for staff, and doesn't hold up the others" {
  with_machine(() => {
    write_file("desk/inbox/0.json", "\{")
    enroll([ada()])
    _ = start_worker()
    wait(5m)
    expect headlines() == ["WORKER: can't read inbox/0.json"] and numbers_rung() == "100"
    expect read_file("desk/inbox/0.json") == "\{"
  })
}

// With no `faults`, each kind is tried.
fn check_nobody_is_lost(faults: Str = "") {
  with_machine(() => {
    when_rung("100", [:sleep(2s), :stdout("machine\nkey 1\n")])
    enroll([Enrollment { ..ada(), contacts: [Contact { name: "Cy", phone: "101" }] }])
    (first, help) = simulate(replay: faults, () => {
      process = start_worker("--tries 1 --drain-time 2s")
      code = run_command("incoming desk --key help --from 999").exit_code
      wait(3s)
      process.signal(:term)
      _ = process.wait_for_exit(10m)
      (process, code)
    })

    power_loss()
    second = start_worker("--tries 1 --drain-time 2s")
    second.signal(:term)
    expect second.wait_for_exit(2m) == 0
    expect headlines().has("UNRESOLVED: Ada (ada)")
    if help is 0 | 3 {
      expect headlines().has("HELP NEEDED: 999 called in to ask for help")
    }

    // Nobody is rung twice, unless the first worker couldn't save that it had rung them.
    expect numbers_rung() is "" | "100" | "101" | "100 101" or first.stderr().contains("can't save")
  })
}

test "whatever fails, someone who never confirms reaches staff, and so does a call for help" {
  set_time_limit(120s)
  check_nobody_is_lost()
}

test "nobody is lost if the worker crashes before it can tell staff of a full disk" {
  check_nobody_is_lost("disk_full(write, 1), crash(Watch.read, 1)")
}

test "whatever fails, a request for help is reminded until a close is saved, and that counts once" {
  set_time_limit(120s)
  with_machine(() => {
    _ = run_command("incoming desk --key help --from 7")
    start_worker(pace: :brisk).signal(:kill)
    code = simulate(() => {
      process = start_command("run desk --dialer dial --pager page {Pace.brisk.options}")
      wait(2s)
      closing = run_command("close desk 1 --by s1 --note well").exit_code
      wait(1s)
      process.signal(:term)
      _ = process.wait_for_exit(10m)
      closing
    })

    power_loss()
    _ = start_worker(pace: :brisk)
    earlier = reminders("help").size
    wait(3s)
    closes = status_lines().count(line => line.ends_with("closed by s1: well"))
    expect closes == 1 or (closes == 0 and code != 0)
    expect entries() is [entry]
      and entry.starts_with(if closes == 1 { "[closed]" } else { "[waiting]" })
    expect (reminders("help").size > earlier) == (closes == 0)
  })
}

// ## Generated weeks

// What the office sends in the morning, while no worker is running.
type OfficeNews = nothing | enrolls | away_today | withdraws

type Shift = works | crashes_on_the_call | drains_on_the_call | never_starts
data Day { news: OfficeNews, shift: Shift, answers: Bool }
type Week = List<Day> where 2 <= it.size <= 6

// Runs from 09:00 until 09:00 the next day. Person 1's hours are from 12:00 to 13:00.
fn Day.live(self, day: Int) {
  match @news {
    :nothing => {}
    :enrolls => enroll([person("1", "1", from: "12:00", to: "13:00")])
    :away_today => post([away("1", day, day)])
    :withdraws => post([withdraw("1")])
  }

  if @shift is :never_starts { return move_clock(24h) }
  Exec.scripts.clear()
  when_rung("1", [
    :sleep(10s),
    :stdout(if @answers { "human\nkey 1\n" } else { "machine\nkey 1\n" }),
  ])
  var process = start_worker("--tries 1")
  move_clock(3h)
  wait(2s)
  if @shift is :drains_on_the_call { process.signal(:term) }
  if @shift is :crashes_on_the_call {
    process.signal(:kill)
    process = start_worker("--tries 1")
  }

  wait(12s)
  process.signal(:kill)
  move_clock(21h)
}

fn staff_were_handed(date: Str) -> Bool {
  pages().any(text => {
    first = text.cut_text("UNRESOLVED: 1 (1), 1, due ").1 else return false
    last = text.cut_text("no calls were made through ").1 else first
    first.first_bytes(10) <= date <= last.first_bytes(10)
  })
}

test "each day that someone is due, they confirm or staff are told, through outages and crashes" (
  week: Week,
) {
  days = week + [Day { news: :nothing, shift: :works, answers: true }]
  with_machine(() => {
    enroll([person("1", "1", from: "12:00", to: "13:00")])
    var rings = List<Int>()
    for place, day in days {
      wait(1s)
      day.live(place + 1)
      rings.push(numbers_rung().count("1") - rings.sum())
    }

    var is_enrolled = true
    for place, day in days {
      if day.news is :enrolls | :withdraws { is_enrolled = day.news is :enrolls }
      is_due = is_enrolled and day.news is not :away_today
      is_with_staff = staff_were_handed("{samples.march(place + 1)}")
      if day.shift is not :never_starts {
        confirms = day.answers and day.shift is not :crashes_on_the_call
        expect rings[place] == if is_due { 1 } else { 0 }
        expect is_with_staff == (is_due and not confirms)
      } else if is_due {
        expect is_with_staff
      }
    }
  })
}
