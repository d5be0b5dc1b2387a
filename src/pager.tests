fn pages(count: Int, topic: Topic) -> List<Dispatch> {
  List.filled_by(count, number => Dispatch.page(Page { number, topic }))
}

fn unresolved(count: Int) -> List<Dispatch> { pages(count, :unresolved) }

fn Attempts.start(edit self, owed: [Dispatch], now: MonotonicTime) -> List<Dispatch> {
  @start_some(owed, Desk.new(), now)
}

test "help doesn't wait behind other pages, and the same page isn't sent twice at once" {
  var attempts = Attempts.new()
  now = Clock.monotonic()
  help = Dispatch.page(Page { number: 99, topic: :help })
  expect attempts.start(unresolved(9), now) == unresolved(4)
  expect attempts.start(unresolved(9) + [help, help], now) == [help]
}

test "sixteen requests for help go out together, and the next takes the first place that's freed" {
  var attempts = Attempts.new()
  now = Clock.monotonic()
  help = pages(17, :help)
  expect attempts.start(help, now) == help[..16]
  _ = attempts.finish(help[0], false, now)
  expect attempts.start(help, now + 10s) == help[16..]
}

test "a page that failed is tried again later, after those that haven't been tried" {
  var attempts = Attempts.new()
  now = Clock.monotonic()
  for page in attempts.start(unresolved(2), now) { _ = attempts.finish(page, false, now) }
  expect attempts.start(unresolved(2), now + 9s).is_empty()
  expect attempts.until_next_retry(now + 9s) == 1s
  expect attempts.start(unresolved(5), now + 10s) == unresolved(5)[2..] + unresolved(1)
}

test "a retry that comes due before the worker waits is next, unless there's no room for it" {
  var attempts = Attempts.new()
  now = Clock.monotonic()
  for page in attempts.start(unresolved(1), now) { _ = attempts.finish(page, false, now) }
  expect attempts.start(unresolved(1), now + 9.999s).is_empty()
  expect attempts.until_next_retry(now + 10.001s) == 0s

  expect attempts.start(unresolved(9), now + 10.001s) == unresolved(5)[1..]
  expect attempts.until_next_retry(now + 10.001s) == forever
}

test "reminders and pages each have their own places and retries, whichever start first" {
  var attempts = Attempts.new()
  now = Clock.monotonic()
  reminders =
    [Dispatch.reminder(:shared)] + List.filled_by(33, number => Dispatch.reminder(:help(number)))
  owed = unresolved(4) + pages(16, :help)
  is_reminded_first = each(true, false)
  if is_reminded_first { expect attempts.start(reminders, now) == reminders[..33] }
  expect attempts.start(owed, now) == owed
  if not is_reminded_first { expect attempts.start(reminders, now) == reminders[..33] }

  _ = attempts.finish(owed[0], false, now)
  expect attempts.withdraw_others(:reminder, []).size == 33
  expect attempts.until_next_retry(now) == 10s
}
