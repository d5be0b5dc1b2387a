// The details that staff are shown for someone, which outlast a withdrawal.
part of desk

// Follow-ups and pages have copies from when someone was named, which a new enrollment doesn't
// change. If they're no longer known, the copy is the latest that there is.
pub fn Desk.latest_details(self, person: Enrollment) -> Enrollment {
  if @members.get(person.id) is some(member) { return member.person }
  @former.get(person.id) else person
}

// A case that's still on the desk has its own person's last details.
fn Desk.forget_former(edit self) {
  if @former.is_empty() { return }
  var named = Set<Text>()
  for case in @cases {
    for owner in case.phone_owners { named.add(owner.id) }
  }

  for _, follow_up in @follow_ups.all {
    if follow_up.person_id() is some(id) { named.add(id) }
    for person in follow_up.named { named.add(person.id) }
  }

  for alert in @alerts {
    if alert.subject is :help(_, people) | :stopping(people) {
      for person in people { named.add(person.id) }
    }
  }

  @former.retain((id, _) => named.has(id))
}
