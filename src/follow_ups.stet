// What staff have to deal with: each case that they were handed, and each request for help that
// fits no case. A follow-up has the number of its case or its alert.
import bytes { Bytes }
import ./calls { IncomingCall }
import ./cases { Case }
import ./requests { Enrollment }

pub type Subject =
  | case            // which the desk still has
  | old_case(Case)  // which it has forgotten, so that no call can be matched to it
  | request(Request)

pub data Request { call: IncomingCall, at: Moment }

pub type Standing = waiting | taken | closed

pub type FollowUp {
  pub readonly subject: Subject,
  pub readonly is_help: Bool,
  pub readonly named: List<Enrollment>,  // by its pages for help, apart from its case's own person
}

pub FollowUp is Bytes

fn FollowUp.of_case(case: Case) -> FollowUp {
  FollowUp {
    subject: :case,
    is_help: case.outcome is some(:with_staff(:help)),
    named: case.phone_owners,
  }
}

pub fn FollowUp.standing(self) -> Standing { :waiting }

fn FollowUp.ask_for_help(edit self, named: [Enrollment]) {
  ids = Set.of(named.map(person => person.id))
  @named = @named.filter(person => not ids.has(person.id)) + named
  @is_help = true
}

// ## The list

pub type FollowUps { pub readonly all: Map<Int, FollowUp> = Map() }

pub FollowUps is Bytes

pub fn FollowUps.new() -> FollowUps { FollowUps {} }

// Gives a follow-up to each of these cases that staff have, unless it has one.
pub fn FollowUps.open_cases(edit self, current: [Case]) {
  for case in current {
    if case.is_with_staff() and not @all.has(case.number) {
      @all[case.number] = FollowUp.of_case(case)
    }
  }
}

pub fn FollowUps.open_request(edit self, number: Int, take request: Request, named: [Enrollment]) {
  if @all.has(number) { return }
  @all[number] = FollowUp { subject: :request(request), is_help: true, named }
}

// A request for help has just gone on this case.
pub fn FollowUps.ask_for_help(edit self, case: Case) {
  edit follow_up = @all.get_or_insert_by(case.number, () => FollowUp.of_case(case))
  follow_up.ask_for_help(case.phone_owners)
}

// Takes over a case that staff have, and that the desk is about to forget.
pub fn FollowUps.keep(edit self, case: Case) {
  edit follow_up = @all.get_or_insert_by(case.number, () => FollowUp.of_case(case))
  follow_up.subject = :old_case(case)
}
