// What staff read. Times are on the agency's clock.
import printf
import zone { Zone }
import ./calls { Call, Ending, IncomingCall }
import ./cases { Case, Event, Outcome, Reason, Topic }
import ./desk { Alert, Desk, Listing, Page }
import ./follow_ups { Deed, FollowUp, Standing }
import ./pager { Dispatch }
import ./requests { Enrollment }
import ./roster { date_at }
import ./schedule { add_days }

// Returns what the pager is given. The first line can stand alone, as the subject of a message.
pub fn dispatch_text(desk: Desk, dispatch: Dispatch, listing: Listing, local: Zone) -> Text {
  match dispatch {
    :page(page) => page_text(desk, page, local)
    :reminder(:help(number)) => help_reminder_text(desk, number, local)
    :reminder(:shared) => shared_reminder_text(desk, listing.numbers, local)
  }
}

pub fn page_text(desk: Desk, page: Page, local: Zone) -> Text {
  if desk.alerts.first_where(alert => alert.number == page.number) is some(alert) {
    return "{headline(page.topic)}: {alert_text(desk, alert, local)}"
  }

  case = case_of(desk, page.number)
  others = if page.topic is :help { case.phone_owners[..] } else { [] }
  "{headline(page.topic)}: {case_text(desk, case, local, others)}"
}

table headline(topic: Topic) -> Str {
  :help       => "HELP NEEDED"
  :unresolved => "UNRESOLVED"
  :found_well => "FOUND WELL"
  :worker     => "WORKER"
}

const reminder_headline = "STILL WAITING"

pub fn help_reminder_text(desk: Desk, number: Int, local: Zone) -> Text {
  "{reminder_headline}: {follow_up_text(desk, number, local)}"
}

pub fn shared_reminder_text(desk: Desk, numbers: [Int], local: Zone) -> Text {
  var text =
    "{reminder_headline}: {numbers.size.with_noun("unresolved case", "unresolved cases")}\n"
  for number in numbers {
    follow_up = desk.follow_ups.all[number]
    case = case_of(desk, number)
    some(:with_staff(reason)) = case.outcome else panic("a case stays with staff")
    parts = [
      "{person_text(desk, case.person)}: {reason_text(reason)}",
      "with staff since {time_text(follow_up.asked, local)}",
      if follow_up.last_take is some(last) { "last taken by {last.by}" } else { "not yet taken" },
      if follow_up.has_good_news { "{headline(:found_well)} was paged" } else { "no good news" },
    ]

    text.add("  #{number} {parts.join("; ")}\n")
  }

  text
}

pub fn reminded_text(numbers: [Int]) -> Text {
  "reminded staff: {reminder_headline}: {numbers.map(number => "#{number}").join(", ")}"
}

// Counts the cases and the follow-ups, and then lists them, with those that need attention first.
pub fn status_text(desk: Desk, now: Moment, local: Zone) -> Text {
  today = date_at(now, local)
  yesterday = add_days(today, -1)
  counts = CaseGroup.all.map(group => {
    count = desk.cases.count(case => {
      group_of(case.outcome) == group
        and not (case.is_with_staff() and case.schedule.day < yesterday)
    })

    "{count} {group.label}"
  })

  listed = desk.follow_ups.all
    .filter_map((number, follow_up) => {
      if not follow_up.is_listed(today, local) { return none }
      (follow_up.standing(), follow_up.is_help, number)
    })
    .sorted_by(((standing, is_help, number)) => (Int(standing), not is_help, number))
  listed_counts =
    Standing.all.map(standing => "{listed.count(entry => entry.0 == standing)} {standing}")

  var text = "Cases since yesterday: {counts.join(", ")}\n"
  text.add("Calls in progress: {desk.calls().size}\nPages not yet sent: {desk.pages().size}\n")
  text.add("Follow-ups: {listed_counts.join(", ")}\n")
  for (standing, _, number) in listed {
    text.add("\n[{standing}] {follow_up_text(desk, number, local)}")
  }

  for case in desk.cases.sorted_by(case => Int(group_of(case.outcome))) {
    if case.is_with_staff() { continue }
    text.add("\n[{group_of(case.outcome).label}] {case_text(desk, case, local)}")
  }

  text
}

fn follow_up_text(desk: Desk, number: Int, local: Zone) -> Text {
  follow_up = desk.follow_ups.all[number]
  :unmatched(unmatched) =
    follow_up.subject else return case_text(desk, case_of(desk, number), local, follow_up.named)

  var text = "{incoming_text(unmatched.call)}, {time_text(unmatched.at, local)}, #{number}\n"
  for person in follow_up.named {
    owns_phone = unmatched.call.may_be_mistyped_by(person, unmatched.country_code)
    text.add(concern_text(desk, person, owns_phone))
  }

  var lines = staff_lines(follow_up)
  if unmatched.paged is some(paged) { lines.push((paged, event_text(:paged(:help)))) }
  text + history_text(lines, local)
}

// What the log calls it. A case's other lines there begin with its person's id too.
pub fn follow_up_label(desk: Desk, number: Int) -> Text {
  id = desk.follow_ups.all.get(number)?.person_id() else return "#{number}"
  "{id}: #{number}"
}

fn case_of(desk: Desk, number: Int) -> read Case {
  if desk.follow_ups.all.get(number)?.subject is some(:old_case(case)) { return case }
  desk.case_numbered(number) else panic("a case is kept for its pages and its follow-up")
}

table CaseGroup | label: Str {
  with_staff    | "with staff"
  open          | "open"
  confirmed     | "confirmed"
  excused       | "excused"
}

table group_of(outcome: Outcome?) -> CaseGroup {
  some(:with_staff(_)) => :with_staff
  none                 => :open
  some(:confirmed)     => :confirmed
  some(:excused(_))    => :excused
}

fn alert_text(desk: Desk, alert: Alert, local: Zone) -> Text {
  when = time_text(alert.at, local)
  match alert.subject {
    :help(_, _) => follow_up_text(desk, alert.number, local)
    :trouble(message) => "{one_line(message)}, {when}\n"
    :stopping(people) => {
      var text = "stopping, so there are no more calls until it's started again, {when}\n"
      for person in people {
        from = person.hours.from
        who = person_text(desk, person)
        text.add("  due today at {from.hour}:{from.minute.zero_pad(2)}: {who}\n")
      }

      text
    }
  }
}

fn case_text(desk: Desk, case: Case, local: Zone, phone_owners: [Enrollment] = []) -> Text {
  // A call is recorded when it ends, but is shown where it began.
  var lines = case.history.map(entry => {
    (if entry.event is :called(call, _) { call.started } else { entry.at }, event_text(entry.event))
  })

  if case.call is some(call) { lines.push((call.started, call_text(call, none))) }
  if desk.follow_ups.all.get(case.number) is some(follow_up) { lines += staff_lines(follow_up) }

  var text = "{person_text(desk, case.person)}, due {case.schedule.day}"
  if case.is_with_staff() { text.add(", #{case.number}") }
  text.add("\n{contacts_text(desk, case.person)}")
  for owner in phone_owners { text.add(concern_text(desk, owner, owns_phone: true)) }
  text + history_text(lines, local)
}

fn staff_lines(follow_up: FollowUp) -> List<(Moment, Text)> {
  follow_up.history.map(entry => (entry.at, deed_text(entry.by, entry.deed)))
}

fn history_text(take lines: List<(Moment, Text)>, local: Zone) -> Text {
  lines.sort_by(line => line.0)
  lines.map(((moment, line)) => "  {time_text(moment, local)} {line}\n").join("")
}

pub fn deed_text(by: Str, deed: Deed) -> Text {
  match deed {
    :took => "taken by {by}"
    :closed(note) => "closed by {by}: {note}"
  }
}

fn concern_text(desk: Desk, person: Enrollment, owns_phone: Bool) -> Text {
  why = if owns_phone { ": the call came from their phone" } else { "" }
  "  may concern {person_text(desk, person)}{why}\n  {contacts_text(desk, person)}"
}

// Only these two show someone's details, and both look up the latest.
fn person_text(desk: Desk, named: Enrollment) -> Text {
  person = desk.latest_details(named)
  "{person.name} ({person.id}), {person.phone}"
}

fn contacts_text(desk: Desk, named: Enrollment) -> Text {
  listed = desk.latest_details(named).contacts.map(contact => "{contact.name} {contact.phone}")
  "  contacts: {if listed.is_empty() { "none" } else { listed.join(", ") }}\n"
}

fn time_text(moment: Moment, local: Zone) -> Text { local.format("%b %-d %H:%M:%S", moment) }

pub fn event_text(event: Event) -> Text {
  match event {
    :called(call, ending) => call_text(call, ending)
    :called_in(call) => incoming_text(call)
    :closed(outcome) => outcome_text(outcome)
    :paged(topic) => "paged staff: {headline(topic)}"
  }
}

// `ending` is none for a call that's still on its line.
fn call_text(call: Call, ending: Ending?) -> Text {
  var notes: List<Str> = call.signals.map(signal => signal.description)
  match ending {
    none => notes.push("still on the line")
    some(:finished) => if notes.is_empty() { notes.push("nothing was heard") }
    some(:hung_up) => notes.push("the worker hung up")
    some(:dialer_failed) => notes.push("the dialer failed")
    some(:lost) => notes.push("cut off by a crash")
    some(:number_removed) => notes.push("the number had been removed")
  }

  if ending is some(how) and call.confirms(:finished) and not call.confirms(how) {
    notes.push("so the 1 doesn't count")
  }

  "called {call.callee.name} {call.callee.phone}: {notes.join(", ")}"
}

pub fn incoming_text(call: IncomingCall) -> Text {
  about = if call.person is some(id) { " about {id}" } else { "" }
  said = if call.key is :well { "say that all is well" } else { "ask for help" }
  one_line("{call.from else "an unknown number"} called in{about} to {said}")
}

// A caller chooses their own caller ID, and mustn't be able to add lines to a history with it.
fn one_line(text: Str) -> Text { printf.replace_control_chars(text.replace("\n", " ")) }

fn outcome_text(outcome: Outcome) -> Text {
  match outcome {
    :confirmed => "confirmed"
    :excused(excuse) => "excused: {excuse}"
    :with_staff(reason) => "handed to staff: {reason_text(reason)}"
  }
}

fn reason_text(reason: Reason) -> Text {
  match reason {
    :help => "help was asked for"
    :nobody_confirmed => "everyone was tried, and nobody confirmed"
    :out_of_time => "time ran out"
    :drained => "the worker was stopped"
    :missed(through) => "no worker was running, and no calls were made through {through}"
    :clock_went_back => "the clock was set back to an earlier day"
  }
}
