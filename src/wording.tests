import ./calls { Signal }
import ./desk { Agency }
import ./order { Arrival }
import ./samples { ada, at }

test "a page has the person, their contacts and the whole history" {
  agency = Agency { local: Zone.new_utc(), lines: 1 }
  var desk = Desk.new()
  _ = desk.take_requests([:enroll(ada())], at("08:00"), agency)
  desk.review(at("09:00"), agency)
  _ = desk.start_call(at("09:00"), agency)
  for signal in [Signal.machine, :well_key] { desk.hear(1, signal, at("09:01")) }
  desk.end_call(1, :hung_up, at("09:02"))
  _ = desk.start_call(at("09:12"), agency)
  for signal in [Signal.human, :help_key] { desk.hear(1, signal, at("09:13")) }

  expect page_text(desk, desk.pages()[0], agency.local) == """
    HELP NEEDED: Ada (ada), 100, due 2027-03-01, #1
      contacts: Cy 101, Di 102
      Mar 1 09:00:00 called Ada 100: a machine answered, 1 was pressed, the worker hung up
      Mar 1 09:12:00 called Ada 100: a person answered, 9 was pressed, still on the line
      Mar 1 09:13:00 handed to staff: help was asked for

    """
}

test "each page gives the reason that its case went to staff, and good news that follows" {
  agency = Agency { local: Zone.new_utc(), lines: 1 }
  var desk = Desk.new()
  _ = desk.take_requests([:enroll(ada())], at("08:00"), agency)
  desk.review(at("11:00", 3), agency)
  _ = desk.take_incoming(IncomingCall { key: :well, from: "100" }, Arrival(at("11:05", 3)), agency)
  desk.review(at("09:00", 4), agency)
  desk.review(at("08:00", 3), agency)

  pages = desk.pages().map(page => page_text(desk, page, agency.local))
  expect pages is [missed, late, found, early]
    and missed.starts_with("UNRESOLVED: Ada (ada), 100, due 2027-03-01")
    and missed.ends_with("no worker was running, and no calls were made through 2027-03-02\n")
    and late.starts_with("UNRESOLVED: Ada (ada), 100, due 2027-03-03")
    and late.contains("Mar 3 11:00:00 handed to staff: time ran out\n")
    and found.starts_with("FOUND WELL: Ada (ada), 100, due 2027-03-03, #2\n")
    and found.ends_with("100 called in to say that all is well\n")
    and early.ends_with("handed to staff: the clock was set back to an earlier day\n")
}

test "a request for help that fits no case lists the people that it may concern" {
  agency = Agency { local: Zone.new_utc(), lines: 1 }
  var desk = Desk.new()
  _ = desk.take_requests([:enroll(ada())], at("02:00"), agency)
  _ = desk.take_incoming(
    IncomingCall { key: :help, from: "101", person: "x\ny" },
    Arrival(at("03:00")),
    agency,
  )
  expect page_text(desk, desk.pages()[0], agency.local) == """
    HELP NEEDED: 101 called in about x y to ask for help, Mar 1 03:00:00, #1
      may concern Ada (ada), 100
        contacts: Cy 101, Di 102

    """
}

type Digit = Int where 0 <= it <= 4

// Their id is their place in the list. Numbers are often shared.
data Neighbor { phone: Digit, has_begun: Bool }
type Neighbors = List<Neighbor> where 1 <= it.size <= 4

fn Neighbor.enrollment(self, id: Int) -> Enrollment {
  Enrollment {
    id: "{id}",
    name: "N",
    phone: "{@phone}",
    hours: samples.hours(if @has_begun { "09:00" } else { "12:00" }, "13:00"),
    contacts: [requests.Contact { name: "C", phone: "9{id}" }],
  }
}

test "whatever ids callers give, a page for help leads staff to each phone that they rang from" (
  neighbors: Neighbors,
  callers: [(Digit, Digit); 3],
) {
  agency = Agency { local: Zone.new_utc(), lines: 1 }
  people = List.filled_by(neighbors.size, id => neighbors[id].enrollment(id))
  var desk = Desk.new()
  _ = desk.take_requests(people.map(person => requests.Request.enroll(person)), at("08:00"), agency)
  asked = callers.map(((from, id)) => IncomingCall { key: :help, from: "{from}", person: "{id}" })
  for call in asked { _ = desk.take_incoming(call, Arrival(at("10:00")), agency) }

  texts = desk.pages().map(page => page_text(desk, page, agency.local))
  for call in asked {
    text = texts.first_where(text => text.contains(incoming_text(call))) else panic("it's paged")
    for person in people {
      named = "N ({person.id}), {person.phone}"
      contacts = "contacts: C 9{person.id}\n"
      if call.person == person.id {
        expect text.contains(named) and text.contains(contacts)
      } else if call.from == person.phone {
        expect text.count("{named}: the call came from their phone\n    {contacts}") == 1
      }
    }
  }
}
