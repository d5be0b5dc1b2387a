// People, requests and times that several modules' tests use. Day 1 is Monday, 1 March 2027.
import time { Date, TimeOfDay }
import ./order { Arrival }
import ./requests { Absence, Away, Contact, Enrollment, Hours, Request, Routine, Withdrawal }

pub fn time_of_day(text: Str) -> TimeOfDay { TimeOfDay.parse(text) else panic("not a time") }
pub fn march(day: Int) -> Date { Date.of(2027, 3, day) else panic("not a day in March") }
pub fn at(text: Str, day: Int = 1) -> Moment { march(day).at(time_of_day(text)) }

// A message that's read after one that was sent later, with a clock that can be believed.
pub fn read_late(sent_at: Moment, read_at: Moment) -> Arrival {
  Arrival { sent_at, read_at, order: :by_clock }
}

pub fn hours(from: Str, to: Str) -> Hours { Hours { from: time_of_day(from), to: time_of_day(to) } }

pub fn routine(from: Str, to: Str) -> Routine {
  Routine { from: time_of_day(from), to: time_of_day(to) }
}

pub fn ada() -> Enrollment {
  Enrollment {
    id: "ada",
    name: "Ada",
    phone: "100",
    hours: hours("09:00", "10:00"),
    contacts: [Contact { name: "Cy", phone: "101" }, Contact { name: "Di", phone: "102" }],
  }
}

// Someone whose hours are from 09:00 to `until`, and who has the same contacts as Ada.
pub fn neighbor(name: Str, phone: Str, until: Str = "10:00") -> Enrollment {
  Enrollment { ..ada(), id: name, name, phone, hours: hours("09:00", until) }
}

// Their name is their id, and a contact at the number 8 is named c8.
pub fn person(
  id: Str,
  phone: Str,
  contacts: [Str] = [],
  from: Str = "09:00",
  to: Str = "10:00",
) -> Enrollment {
  named = contacts.map(number => Contact { name: "c{number}", phone: number })
  Enrollment { id, name: id, phone, hours: hours(from, to), contacts: named }
}

pub fn all_day(id: Str, phone: Str, contacts: [Str] = []) -> Enrollment {
  person(id, phone, contacts, "00:00", "23:59")
}

// Their ids are their numbers, which count up from `first`.
pub fn crowd(size: Size, first: Int = 0) -> List<Enrollment> {
  List.filled_by(size, place => person("{first + place}", "{first + place}"))
}

pub fn always_away(who: Enrollment) -> Enrollment {
  years = Absence {
    from: Date { year: 2027, month: 1, day: 1 },
    to: Date { year: 2099, month: 12, day: 31 },
  }

  Enrollment { ..who, absences: [years] }
}

pub fn away(id: Str, from: Int, to: Int) -> Request {
  :away(Away { id, dates: Absence { from: march(from), to: march(to) } })
}

pub fn withdraw(id: Str) -> Request { :withdraw(Withdrawal { id }) }
