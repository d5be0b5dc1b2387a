// Calls in both directions, and what was heard on them.
import ./phones { CountryCode, is_same_number, same_in_full }
import ./requests { Enrollment, Name, Phone }

pub type Role = person | contact
pub data Callee { role: Role, name: Name, phone: Phone }

// `line` is what the dialer prints to report it.
pub table Signal | line: Str   | description: Str {
  human          | "human"     | "a person answered"
  machine        | "machine"   | "a machine answered"
  busy           | "busy"      | "busy"
  no_answer      | "no-answer" | "no answer"
  well_key       | "key 1"     | "1 was pressed"
  help_key       | "key 9"     | "9 was pressed"
}

pub fn parse_signal(line: [u8]) -> Signal? {
  claim (result == :human) == (line.trim() == "human")
  claim (result == :machine) == (line.trim() == "machine")
  claim (result == :well_key) == (line.trim() == "key 1")
  claim (result == :help_key) == (line.trim() == "key 9")

  for signal in Signal.all {
    if line.trim() == signal.line { return signal }
  }

  none
}

pub type Ending =
  | finished  // The dialer exited with 0 by itself.
  | hung_up   // by the worker
  | dialer_failed
  | lost            // The worker crashed, so it may have missed some signals.
  | number_removed  // It would have confirmed, but its number was no longer one of the person's.

pub data Call { line: Int, callee: Callee, started: Moment, signals: List<Signal> = [] }

// A machine's beep can pass for a key, and a machine may only be recognized after its greeting. So
// a key alone isn't enough, and the call has to run to its end.
pub fn Call.confirms(self, ending: Ending) -> Bool {
  @signals.has(:human)
    and @signals.has(:well_key)
    and not @signals.any(signal => signal is :machine | :help_key)
    and ending is :finished
}

pub type Key = well | help

// Someone rang the agency and pressed a key. `from` is the caller's number, and `person` is the id
// that they gave. Either may be nonsense, since a request for help counts even then.
pub data IncomingCall { key: Key, from: Text? = none, person: Text? = none }

pub fn IncomingCall.is_from(self, phone: Str, code: CountryCode?) -> Bool {
  claim result == (@from is some(number) and same_in_full(number, phone, code))

  @from is some(number) and is_same_number(number, phone, code)
}

// True if it came from this person's phone but gave another id, which may be theirs mistyped.
pub fn IncomingCall.may_be_mistyped_by(self, owner: Enrollment, code: CountryCode?) -> Bool {
  @is_from(owner.phone, code) and @person is some(id) and id != owner.id
}
