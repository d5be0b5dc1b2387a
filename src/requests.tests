const ada = `{"type":"enroll","id":"ada","name":"Ada Byrne","phone":"+15550101",`
  + `"hours":{"from":"09:00","to":"10:00"},`
  + `"routines":[{"from":"09:10","to":"09:30","days":["mon"]}],`
  + `"absences":[{"from":"2027-03-04","to":"2027-03-05"}],`
  + `"contacts":[{"name":"Cy","phone":"5550102"},{"name":"Di","phone":"5550103"}]}`

fn refusal(input: Str) -> Text {
  _ = parse(input) catch e { return "{e.number}: {e.reason}" }
  "accepted"
}

test "each kind of request is read, and blank lines are skipped" {
  away = `{"type":"away","id":"ada","dates":{"from":"2027-04-01","to":"2027-04-01"}}`
  withdraw = `{"type":"withdraw","id":"ada"}`
  expect parse("{ada}\r\n\n{away}\n{withdraw}") is [:enroll(person), :away(trip), :withdraw(_)]
    and person.contacts.map(contact => contact.name) == ["Cy", "Di"]
    and person.routines[0].days == [:mon]
    and trip.dates.to.month == 4
}

test "a mistake is refused with its line and its field" {
  expect refusal("\n" + ada.replace("5550103", "555-0103"))
    == "2: contacts[1].phone: must be digits, with an optional + in front"
  expect refusal(ada.replace("10:00", "09:00")) == "1: hours: must end after it begins"
  expect refusal(ada.replace("03-05", "03-03")) == "1: absences[0]: can't end before it begins"
  expect refusal(ada.replace("Ada Byrne", `Ada\nByrne`))
    == "1: name: can't be blank or have control characters"
  expect refusal(ada.replace("contacts", "contact")).starts_with("1: contact: ")
}

test "routines can't fill the whole of any day's hours" {
  two = `"routines":[{"from":"08:00","to":"09:10"},{"from":"09:30","to":"10:00"},`
  expect refusal(ada.replace(`"routines":[`, two))
    == "1: the routines leave no time to call on some day"
  expect refusal(ada.replace(`"routines":[`, two.replace("10:00", "09:59"))) == "accepted"
}

test "weekdays begin on Monday" {
  expect weekday_of(Date { year: 2027, month: 3, day: 1 }) == :mon
  expect weekday_of(Date { year: 2027, month: 3, day: 7 }) == :sun
}
