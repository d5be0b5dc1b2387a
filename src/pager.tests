fn unresolved(count: Int) -> List<Page> {
  List.filled_by(count, number => Page { number, topic: :unresolved })
}

test "help doesn't wait behind other pages, and the same page isn't sent twice at once" {
  var attempts = Attempts.new()
  now = Clock.monotonic()
  help = Page { number: 99, topic: :help }
  expect attempts.start_some(unresolved(9), now) == unresolved(other_places)
  expect attempts.start_some(unresolved(9) + [help, help], now) == [help]
}

test "sixteen requests for help go out together, and the next takes the first place that's freed" {
  var attempts = Attempts.new()
  now = Clock.monotonic()
  help = List.filled_by(17, number => Page { number, topic: :help })
  expect attempts.start_some(help, now) == help[..16]
  attempts.finish(help[0], false, now)
  expect attempts.start_some(help, now + 10s) == help[16..]
}

test "a page that failed is tried again later, after those that haven't been tried" {
  var attempts = Attempts.new()
  now = Clock.monotonic()
  for page in attempts.start_some(unresolved(2), now) { attempts.finish(page, false, now) }
  expect attempts.start_some(unresolved(2), now + 9s).is_empty()
  expect attempts.until_next_retry(now + 9s) == 1s
  expect attempts.start_some(unresolved(5), now + 10s).map(page => page.number) == [2, 3, 4, 0]
}

test "a retry that comes due before the worker waits is next, unless there's no room for it" {
  var attempts = Attempts.new()
  now = Clock.monotonic()
  for page in attempts.start_some(unresolved(1), now) { attempts.finish(page, false, now) }
  expect attempts.start_some(unresolved(1), now + 9.999s).is_empty()
  expect attempts.until_next_retry(now + 10.001s) == 0s

  expect attempts.start_some(unresolved(9), now + 10.001s).all(page => page.number != 0)
  expect attempts.until_next_retry(now + 10.001s) == forever
}
