import bytes
import ../requests
import ../samples { ada, at, withdraw }
import ../wording

type Update =
  | enrolls(Who)
  | withdraws(Who)
  | asks_for_help(from: Who, about: Who?)
  | says_well(Who)
  | hours_pass(Hour)
  | drains_and_restarts
  | pages_get_through

// Each enrollment has a name, a number and a contact that no other has.
fn edition_of(who: Who, edition: Int) -> Enrollment {
  contact = requests.Contact { name: "C{edition}", phone: "9{edition}" }
  Enrollment { ..ada(), id: who.name, name: "N{edition}", phone: "1{edition}", contacts: [contact] }
}

// Returns all that staff could be shown now.
fn Desk.texts_for_staff(self, now: Moment) -> List<Text> {
  local = utc().local
  var texts = @pages().map(page => wording.page_text(self, page, local))
  texts += @follow_ups.overdue_help().map(number => wording.help_reminder_text(self, number, local))
  texts.push(wording.shared_reminder_text(self, @follow_ups.overdue_others(), local))
  texts + [wording.status_text(self, now, local)]
}

test "whoever a page, a reminder or status names, it gives the details that were last enrolled" (
  updates: List<Update>,
) {
  var latest = Map<Text, Enrollment>.of(Who.all, who => (who.name, edition_of(who, Int(who))))
  var desk = desk_with(latest.values(), at("08:00")), now = at("08:00")
  for count, update in updates {
    match update {
      :enrolls(who) => {
        latest[who.name] = edition_of(who, count + 3)
        desk.ask(:enroll(latest[who.name]), now)
      }
      :withdraws(who) => _ = desk.take_requests([withdraw(who.name)], now, utc())
      :asks_for_help(from, about) => {
        person = about.map(who => copy who.name)
        call = IncomingCall { key: :help, from: latest[from.name].phone, person }
        _ = desk.receive(call, now)
      }
      :says_well(who) => _ = desk.ring_in(:well, latest[who.name].phone, now)
      :hours_pass(hours) => now += 1h * hours
      :drains_and_restarts => {
        desk.announce_stop(now, utc().local)
        desk.drain(now)
        desk = bytes.try_decode<Desk>(bytes.encode(desk)) else panic("the state reads back")
      }
      :pages_get_through => for page in desk.pages() { desk.mark_paged(page, now) }
    }

    desk.review(now, utc())
    lines = desk.texts_for_staff(now).join("").lines()
    for place, line in lines {
      for id, person in latest {
        if not line.contains("({id})") { continue }
        expect line.contains("{person.name} ({id}), {person.phone}")
        if lines.get(place + 1) is some(next) and next.contains("contacts: ") {
          expect next.ends_with(": {person.contacts[0].name} {person.contacts[0].phone}")
        }
      }
    }
  }
}
