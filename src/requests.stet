// What the agency's office asks of the worker, and how that's read from lines of JSON.
import json { Json }
import time { Date, TimeOfDay }
import ./phones { CountryCode, is_same_number, same_in_full }

pub type PersonId = Text where is_printable(it), "can't be blank or have control characters"
pub type Name = Text where is_printable(it), "can't be blank or have control characters"

// It has no punctuation, so that two numbers' full forms can be compared as text.
pub type Phone = Text where is_phone(it), "must be digits, with an optional + in front"

fn is_printable(text: Str) -> Bool {
  not text.is_blank() and not text.char_list().any(char => char.is_unsafe_to_print())
}

fn is_phone(text: Str) -> Bool {
  digits = text.trim_prefix("+")
  not digits.is_empty() and digits.bytes.all(byte => byte.is_digit())
}

pub type Weekday = mon | tue | wed | thu | fri | sat | sun

pub fn weekday_of(date: Date) -> Weekday { Weekday.all[date.weekday() - 1] }

// A part of the day on the agency's clock. It includes `from` and not `to`.
pub data Hours { from: TimeOfDay, to: TimeOfDay } where from < to, "must end after it begins"

// A regular time when someone can't come to the phone, such as a bath or a walk.
pub data Routine {
  from: TimeOfDay,
  to: TimeOfDay,
  days: List<Weekday> = [:mon, :tue, :wed, :thu, :fri, :sat, :sun],
} where from < to, "must end after it begins"

// Days when no call is wanted. It includes both dates.
pub data Absence { from: Date, to: Date } where from <= to, "can't end before it begins"

pub data Contact { name: Name, phone: Phone }

pub data Enrollment {
  id: PersonId,
  name: Name,
  phone: Phone,
  hours: Hours,
  routines: List<Routine> = [],
  absences: List<Absence> = [],
  contacts: List<Contact> = [],
} where has_time_every_day(hours, routines), "the routines leave no time to call on some day"

pub spec fn Enrollment.is_absent_on(self, date: Date) -> Bool {
  any absence in @absences { absence.from <= date <= absence.to }
}

pub spec fn Enrollment.trusts(self, caller: Text?, code: CountryCode?) -> Bool {
  number = caller else return false
  same_in_full(number, @phone, code)
    or any contact in @contacts { same_in_full(number, contact.phone, code) }
}

// True if it's their own number or a contact's.
pub fn Enrollment.has_number(self, number: Str, code: CountryCode?) -> Bool {
  claim result == @trusts(number, code)

  is_same_number(number, @phone, code)
    or @contacts.any(contact => is_same_number(number, contact.phone, code))
}

// If any time in the hours is free, the first is where they begin or where a routine ends.
fn has_time_every_day(hours: Hours, routines: [Routine]) -> Bool {
  starts = [hours.from] + routines.map(routine => routine.to)
  Weekday.all.all(day => starts.any(start => {
    hours.from <= start < hours.to
      and not routines.any(routine => routine.days.has(day) and routine.from <= start < routine.to)
  }))
}

pub data Away { id: PersonId, dates: Absence }
pub data Withdrawal { id: PersonId }

pub type Request = enroll(Enrollment) | away(Away) | withdraw(Withdrawal)

pub Request is Json { tag = :member("type") }

pub data BadLine { number: Int, reason: Text }

// Reads a request from each line that isn't blank. An unknown field is refused, since a misspelled
// "contacts" would otherwise leave someone with none.
pub fn parse(input: [u8]) -> List<Request> {
  var requests = List<Request>(), number = 0
  for line in input.split('\n') {
    number += 1
    if line.trim().is_empty() { continue }
    request = json.decode_strict<Request>(line) catch e {
      fail BadLine {
        number,
        reason: if e.path == "" { "{e.reason}" } else { "{e.path}: {e.reason}" },
      }
    }

    requests.push(request)
  }

  requests
}
