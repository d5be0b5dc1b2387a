// All that the worker knows, and every decision that it makes. It uses no ports: the worker tells
// it what has happened, and asks it what to do next. This file has the state and the rules that
// always hold of it, and each part has one job.

part desk/callers
part desk/clock_back
part desk/details
part desk/draining
part desk/following_up
part desk/good_news
part desk/incoming
part desk/lines
part desk/loading
part desk/office
part desk/pages
part desk/review

import bytes { Bytes }
import time { Date, DayNumber }
import zone { Zone }
import ./calls { Call, Callee, Ending, IncomingCall, Signal }
import ./cases {
  Case, CaseEntry, Reason, Topic, is_persons_one, only_lost_news, passed_on_news, took_good_news,
}
import ./follow_ups { Action, FollowUps, Timing, has_recorded, stay_open }
import ./order { Arrival, Stamps }
import ./phones { CountryCode, is_same_number, same_in_full }
import ./requests { Enrollment, Request }
import ./roster { Member, date_at, is_away }
import ./schedule { Policy, add_days }

pub type Lines = Int where it >= 1

pub data Agency {
  local: Zone,
  lines: Lines,
  policy: Policy = Policy {},
  timing: Timing = Timing {},
}

pub type Desk {
  members: Map<Text, Member> = Map(),
  pub readonly cases: List<Case> = [],    // oldest first
  pub readonly alerts: List<Alert> = [],  // those that haven't been sent yet
  last_number: Int = 0,                   // Cases and alerts are numbered together.
  help_asked: Map<Text, Moment> = Map(),  // by id, the latest request whose page names them
  pub readonly follow_ups: FollowUps = FollowUps.new(),
  last_date: Date? = none,  // the one that the clock was last seen to show

  // The last details of those who have withdrawn, for as long as staff may be shown their names.
  former: Map<Text, Enrollment> = Map(),
}
  // A line carries one call at a time, and no number is rung on two lines at once.
  // allow(slow-guard): The inner loop only runs for the few cases that are on a line.
  claim every place, case in @cases {
    if case.call is some(call) {
      every earlier in 0..place { not clashes(@cases[earlier], call) }
    }
  }

  claim every id, member in @members { member.person.id == id }

  // No two share a number, so one page can't be taken for another.
  claim every case in @cases { case.number <= @last_number }
  claim every alert in @alerts { alert.number <= @last_number }
  claim every place in 1..@cases.size { @cases[place - 1].number < @cases[place].number }
  claim every place in 1..@alerts.size { @alerts[place - 1].number < @alerts[place].number }

  // allow(slow-guard): There are few alerts, since each is dropped once it's sent.
  claim every alert in @alerts {
    every case in @cases { alert.number != case.number }
  }

  // Only the office's requests take someone off the list, or change their details.
  claim every method except [take_requests, apply] {
    every id, was in old @members { @members.get(id)?.person == was.person }
  }
  claim every method except [take_requests, apply] {
    before Case.excuse(_, excuse, _) { excuse is :away }
  }

  // No day is counted off without a case, unless the person was away.
  claim every method except [take_requests] {
    every id, was in old @members {
      if @members.get(id) is some(member) {
        every day in was.next_day..member.next_day { is_accounted_for(was.person, day, @cases) }
      }
    }
  }

  // An alert stays owed until it's marked as sent.
  claim every method except [mark_paged] { (old @alerts).is_prefix_of(@alerts) }

  // Only the clearing out of old requests for help forgets one.
  claim every method except [review, forget_old_help] {
    every id, was in old @help_asked { @help_asked.get(id) is some(asked) and asked >= was }
  }

  // A follow-up stays on the list, and open, until staff close it.
  claim every method except [take_action] { stay_open(old @follow_ups.all, @follow_ups.all) }

  // No number is given out again.
  claim every method { @last_number >= old @last_number }

  // Only the clearing out of old cases drops one.
  claim every method except [review, forget_old_cases] {
    (old @cases).size <= @cases.size
      and every place, was in old @cases { continues(@cases[place], was) }
  }

spec fn is_accounted_for(person: Enrollment, day: Int, all: [Case]) -> Bool {
  is_away(person, day) or any case in all { case.person.id == person.id and stands_for(case, day) }
}

spec fn stands_for(case: Case, day: Int) -> Bool {
  first = case.schedule.day.day_number()
  first == day
    or (case.history.first()?.event is some(:closed(:with_staff(:missed(through))))
      and first <= day <= through.day_number())
}

spec fn continues(case: Case, was: Case) -> Bool {
  case.number == was.number
    and case.person.id == was.person.id
    and case.schedule == was.schedule
    and was.history.is_prefix_of(case.history)
}

spec fn clashes(case: Case, call: Call) -> Bool {
  case.call is some(own) and (own.line == call.line or own.callee.phone == call.callee.phone)
}

// A page that isn't about a case.
pub data Alert { number: Int, at: Moment, subject: AlertSubject }

pub type AlertSubject =
  | help(IncomingCall, may_concern: List<Enrollment>)
  | stopping(still_due: List<Enrollment>)
  | trouble(Text)

pub Desk is Bytes

pub fn Desk.new() -> Desk { Desk {} }

pub fn Desk.case_numbered(self, number: Int) -> read Case? {
  claim match result {
    some(found) => found.number == number and @cases.has(found)
    none => every case in @cases { case.number != number }
  }

  prove every later in 0..@cases.size {
    every place in 0..later { @cases[place].number < @cases[later].number }
  }

  case = try @cases.get(@cases.partition_point(case => case.number < number))
  if case.number == number { case } else { none }
}
