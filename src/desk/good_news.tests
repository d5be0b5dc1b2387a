import ../samples { ada, at, neighbor, read_late, withdraw }
import ../wording

fn Desk.owes_good_news(self) -> Bool { @pages().any(page => page.topic is :found_well) }

test "good news that's read after a request for help, but came before it, isn't paged" {
  var desk = desk_with([ada()])
  expect desk.ring_in(:help, "100", at("09:11"))
    and desk.ring_in_late(:well, "100", at("09:10"), at("09:11"))
  expect desk.pages().map(page => page.topic) == [:help]
}

test "help holds back good news for the owner of the phone, and for those whose contact rang" {
  help = each(
    IncomingCall { key: :help, from: "100", person: "Bo" },
    IncomingCall { key: :help, from: "100", person: "nobody" },
    IncomingCall { key: :help, from: "101" },
  )

  var desk = desk_with([ada(), neighbor("Bo", "200", "10:00")], at("11:00"))
  expect desk.ring_in(:well, "100", at("11:01")) and desk.owes_good_news()
  _ = desk.receive(help, at("11:03"))
  expect not desk.owes_good_news()
  expect desk.ring_in_late(:well, "100", at("11:02"), at("11:03")) and not desk.owes_good_news()
  expect desk.ring_in(:well, "100", at("11:04")) and desk.owes_good_news()
  expect desk.outcomes()[0] == :with_staff(:out_of_time)
}

test "yesterday's good news doesn't follow help in the night, or a 9 on today's call" {
  var desk = desk_with([ada()], at("11:00"))
  expect desk.ring_in(:well, "100", at("11:01")) and desk.owes_good_news()
  if each(true, false) {
    desk.ask(withdraw("ada"), at("12:00"))
    expect not desk.receive(IncomingCall { key: :help, person: "ada" }, at("03:00", 2))
  } else {
    expect desk.fill_lines(at("09:00", 2)) == "1 Ada"
    desk.hear(1, :help_key, at("09:00", 2))
  }

  desk.review(at("09:01", 2), utc())
  _ = desk.ring_in_late(:well, "100", at("11:02"), at("09:01", 2))
  expect not desk.owes_good_news()
}

test "a 1 on a call that began before help named someone still confirms them, but isn't paged" {
  var desk = desk_with([ada()], at("10:50"))
  is_older = each(true, false)
  if not is_older { expect not desk.ring_in(:help, "101", at("10:50")) }
  expect desk.fill_lines(at("10:58")) == "1 Ada"
  if is_older { expect not desk.ring_in(:help, "101", at("10:58")) }

  is_late = each(true, false)
  end = at(if is_late { "11:00" } else { "10:59" })
  desk.review(end, utc())
  for signal in [Signal.human, :well_key] { desk.hear(1, signal, end) }
  desk.end_call(1, :finished, end)
  expect desk.outcomes()[0] == if is_late { :with_staff(:out_of_time) } else { :confirmed }
  expect desk.owes_good_news() == (is_late and not is_older)
}

type Happening =
  | time_passes(u8)
  | says_well(Who, minutes_ago: u8)
  | asks_for_help(Caller, about: Who?)
  | presses_1(is_first: Bool)
  | presses_9(is_first: Bool)
  | enrolls_anew(Who)
  | pages_get_through

fn Desk.texts_of(self, topic: Topic) -> List<Text> {
  @pages()
    .filter(page => page.topic == topic)
    .map(page => wording.page_text(self, page, utc().local))
}

// It goes by what the pages say, and by when each person was last heard to be well.
test "staff are owed a caller's good news, but never any that's older than a page for help" (
  happenings: List<Happening>,
) {
  people = [ada(), neighbor("bo", "200", "10:00"), neighbor("eve", "200", "23:00")]
  var desk = desk_with(people), now = at("10:59:59")
  var heard_well = Map<Text, Moment>(), named = Map<Text, Moment>()
  for happening in happenings {
    _ = desk.fill_lines(now)
    now += 1s
    desk.review(now, utc())
    busy = desk.calls()
    match happening {
      :time_passes(count) => now += 10m * Int(count)
      :says_well(who, minutes_ago) => {
        when = now - 1m * Int(minutes_ago)
        call = IncomingCall { key: :well, from: "101", person: who.name }
        fits = if minutes_ago == 0 {
          desk.receive(call, now)
        } else {
          desk.take_incoming(call, read_late(when, now), utc())
        }

        if not fits { continue }
        heard_well[who.name] = max(when, heard_well.get(who.name) else when)
        case = desk.cases.last_where(case => case.person.id == who.name) else panic("it fitted")
        if case.outcome is some(:with_staff(_)) and (named.get(who.name) else when) <= when {
          expect desk.pages().has(Page { number: case.number, topic: :found_well })
        }
      }
      :asks_for_help(caller, about) => {
        person = about.map(who => copy who.name)
        _ = desk.receive(IncomingCall { key: :help, from: caller.number, person }, now)
      }
      :presses_1(is_first) | :presses_9(is_first) => if not busy.is_empty() {
        call = busy[if is_first { 0 } else { busy.size - 1 }]
        answer: Answer = if happening is :presses_1(_) { :presses_1 } else { :presses_9 }
        var seen = Seen {}
        desk.answer(call, answer, now, edit seen)
        for id in seen.said_well {
          heard_well[id] = max(call.started, heard_well.get(id) else call.started)
        }
      }
      :enrolls_anew(who) => {
        desk.ask(withdraw(who.name), now)
        desk.ask(:enroll(people[Int(who)]), now)
      }
      :pages_get_through => for page in desk.pages() { desk.mark_paged(page, now) }
    }

    is_request = happening is :asks_for_help(_, _) | :presses_9(_)
    new_help = desk.texts_of(:help).filter(text => text.contains(zone.format("%b %-d %T", now)))
    good_news = desk.texts_of(:found_well)
    for who in Who.all {
      if is_request and new_help.any(text => text.contains("({who})")) { named[who.name] = now }
      if named.get(who.name) is some(asked) and good_news.any(text => text.contains("({who})")) {
        expect heard_well[who.name] >= asked
      }
    }
  }
}
