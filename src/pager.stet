// The operator's pager, which runs once for each message to staff and doesn't use a line.
import cli
import exec
import ./desk { Page }

pub const time_limit = 30s
pub const retry_after = 10s

// Requests for help have places of their own, so that they never wait behind other pages. Good news
// has as many, so that it follows each alarm at once and holds up no other.
const help_places = 16
const good_news_places = 16
const other_places = 4

// Reminders have places of their own too. With no limit, they could use up the machine's processes
// or files, and keep a page from starting.
const help_reminder_places = 32

type HelpPlaces = Int where it >= 16

// It reads the page's text from its input, and exits with 0 once staff have it.
pub fn start(program: cli.Setting, page: Page) -> exec.StartResult {
  options = exec.Start {
    input: :pipe,
    input_permit: exec.any_input(),
    output: :pipe,
    error: :pipe,
    group: :tree(0s),
  }

  exec.start("{program.setting()} --topic={exec.any_argument(page.topic.name)}", options)
}

// Which pages are being sent, and when those that failed may be tried again.
pub type Attempts {
  help_places: HelpPlaces,
  running: Set<Page> = Set(),
  retry_at: Map<Page, MonotonicTime> = Map(),
}

pub fn Attempts.new() -> Attempts { Attempts { help_places } }
pub fn Attempts.for_reminders() -> Attempts { Attempts { help_places: help_reminder_places } }

// Returns the pages to send now, and counts them as running. One that keeps failing goes behind
// those that haven't been tried as lately.
pub fn Attempts.start_some(edit self, owed: [Page], now: MonotonicTime) -> List<Page> {
  // A request for help goes out whatever else is owed or being sent, unless 16 like it are going
  // out.
  claim every page in owed {
    if page.topic is :help and (old self).is_due(page, now) {
      @running.has(page) or @running.count(other => other.topic is :help) >= 16
    }
  }

  // Any other page only waits for a place of its own kind.
  claim every page in owed {
    if (old self).is_due(page, now) { @running.has(page) or not @has_room_for(page) }
  }

  // Just those that it returns are counted as running. Each is owed and due, and wasn't being sent.
  claim every page: Page {
    @running.has(page) == ((old @running).has(page) or result.has(page))
  }

  claim every page in result {
    owed.has(page) and (old self).is_due(page, now) and not (old @running).has(page)
  }

  untried = owed.filter(page => not @retry_at.has(page))
  retries = owed.filter(page => @retry_at.get(page) is some(due) and due <= now)
  waiting = untried + retries.sorted_by(page => @retry_at[page])
  prove every page in owed {
    if @is_due(page, now) { waiting.has(page) }
  }

  var started = List<Page>()
  for place, page in waiting {
    invariant every done in waiting[..place] { @running.has(done) or not @has_room_for(done) }

    if @has_room_for(page) and @running.add(page) {
      _ = @retry_at.swap_remove(page)
      started.push(page)
    }
  }

  started
}

// Drops the retries of pages that are no longer owed, and returns any that are still being sent.
pub fn Attempts.withdraw_others(edit self, owed: [Page]) -> List<Page> {
  claim every page: Page {
    result.has(page) == (@running.has(page) and not owed.has(page))
      and @retry_at.get(page) == if owed.has(page) { (old @retry_at).get(page) } else { none }
  }

  wanted = Set.of(owed)
  @retry_at.retain((page, _) => wanted.has(page))
  @running.difference(wanted).keys()
}

spec fn Attempts.is_due(self, page: Page, now: MonotonicTime) -> Bool {
  if @retry_at.get(page) is some(due) { due <= now } else { true }
}

fn Attempts.has_room_for(self, page: Page) -> Bool {
  claim if page.topic is :found_well {
    result == (@running.count(other => other.topic is :found_well) < 16)
  }

  claim if page.topic is :unresolved | :worker {
    result == (@running.count(other => other.topic is :unresolved | :worker) < 4)
  }

  match page.topic {
    :help => @running.count(other => other.topic is :help) < @help_places
    :found_well => @running.count(other => other.topic is :found_well) < good_news_places
    :unresolved | :worker =>
      @running.count(other => other.topic is :unresolved | :worker) < other_places
  }
}

// `is_done` says that it got through, or is no longer wanted.
pub fn Attempts.finish(edit self, page: Page, is_done: Bool, now: MonotonicTime) {
  // Its place is freed, and if it failed, it's due again in 10 seconds.
  claim not @running.has(page)
  claim is_done or @retry_at.get(page) == now + 10s

  _ = @running.swap_remove(page)
  if not is_done { @retry_at[page] = now + retry_after }
}

// A retry that there's no room for is waiting for another page to end.
pub fn Attempts.until_next_retry(self, now: MonotonicTime) -> Duration {
  // A worker that sleeps this long never sleeps through a retry that there's room for.
  claim every page, due in @retry_at {
    if @has_room_for(page) { result <= max(due - now, 0s) }
  }

  var soonest = forever
  for page, due in @retry_at {
    if @has_room_for(page) { soonest = min(soonest, max(due - now, 0s)) }
  }

  soonest
}
