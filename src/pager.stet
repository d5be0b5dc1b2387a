// The operator's pager, which runs once for each message to staff and doesn't use a line.
import cli
import exec
import ./cases { Topic }
import ./desk { Desk, Listing, Page, Reminder }

pub const time_limit = 30s
pub const retry_after = 10s

// What one run of the pager is for.
pub type Dispatch = page(Page) | reminder(Reminder)
pub type Kind = page | reminder

pub fn Dispatch.kind(self) -> Kind {
  if self is :page(_) { :page } else { :reminder }
}

fn Dispatch.topic(self) -> Topic {
  match self {
    :page(page) => page.topic
    :reminder(:help(_)) => :help
    :reminder(:shared) => :unresolved
  }
}

// Each dispatch only waits for a place in its own pool. So a request for help never waits behind
// other pages, good news holds up none, and no page waits for a reminder. Reminders have a limit
// too, or they could use up the machine's processes or files, and keep a page from starting.
table Pool        | places: Int {
  help            | 16
  good_news       | 16
  other_pages     | 4
  help_reminders  | 32
  shared_reminder | 1
}

fn Dispatch.pool(self) -> Pool {
  match self {
    :page(Page { topic: :help, .. }) => :help
    :page(Page { topic: :found_well, .. }) => :good_news
    :page(Page { topic: :unresolved | :worker, .. }) => :other_pages
    :reminder(:help(_)) => :help_reminders
    :reminder(:shared) => :shared_reminder
  }
}

// It reads the text from its input, and exits with 0 once staff have it.
pub fn start(program: cli.Setting, dispatch: Dispatch) -> exec.StartResult {
  options = exec.Start {
    input: :pipe,
    input_permit: exec.any_input(),
    output: :pipe,
    error: :pipe,
    group: :tree(0s),
  }

  exec.start("{program.setting()} --topic={exec.any_argument(dispatch.topic().name)}", options)
}

// What's being sent, and when each dispatch that failed may be tried again.
pub type Attempts {
  pub readonly running: Map<Dispatch, Listing> = Map(),  // A page's listing is empty.
  retry_at: Map<Dispatch, MonotonicTime> = Map(),
}

pub fn Attempts.new() -> Attempts { Attempts {} }

// Returns those to send now, and counts them as running. One that keeps failing goes behind those
// that haven't been tried as lately.
pub fn Attempts.start_some(
  edit self,
  owed: [Dispatch],
  desk: Desk,
  now: MonotonicTime,
) -> List<Dispatch> {
  // A request for help goes out whatever else is owed or being sent, unless 16 like it are going
  // out.
  claim every dispatch in owed {
    if is_page_about(dispatch, :help) and (old self).is_due(dispatch, now) {
      @running.has(dispatch) or @running.count((other, _) => is_page_about(other, :help)) >= 16
    }
  }

  // Any other only waits for a place of its own kind.
  claim every dispatch in owed {
    if (old self).is_due(dispatch, now) { @running.has(dispatch) or not @has_room_for(dispatch) }
  }

  // Just those that it returns are counted as running. Each is owed and due, and wasn't being sent.
  claim every dispatch: Dispatch {
    @running.has(dispatch) == ((old @running).has(dispatch) or result.has(dispatch))
  }

  claim every dispatch in result {
    owed.has(dispatch) and (old self).is_due(dispatch, now) and not (old @running).has(dispatch)
  }

  // The others keep their retries.
  claim every dispatch: Dispatch {
    result.has(dispatch) or @retry_at.get(dispatch) == (old @retry_at).get(dispatch)
  }

  untried = owed.filter(dispatch => not @retry_at.has(dispatch))
  retries = owed.filter(dispatch => @retry_at.get(dispatch) is some(due) and due <= now)
  waiting = untried + retries.sorted_by(dispatch => @retry_at[dispatch])
  prove every dispatch in owed {
    if @is_due(dispatch, now) { waiting.has(dispatch) }
  }

  // Thousands may be waiting for one pool, so it isn't counted again once it's full.
  var started = List<Dispatch>(), full = List<Pool>()
  for place, dispatch in waiting {
    invariant every done in waiting[..place] { @running.has(done) or not @has_room_for(done) }
    invariant every pool in full { @is_full(pool) }

    if full.has(dispatch.pool()) { continue }
    if not @has_room_for(dispatch) {
      full.push(dispatch.pool())
      continue
    }

    if @running.has(dispatch) { continue }
    @running[dispatch] = if dispatch is :reminder(reminder) {
      desk.listing(reminder)
    } else {
      Listing {}
    }

    _ = @retry_at.swap_remove(dispatch)
    started.push(dispatch)
  }

  started
}

// Of this kind, drops the retries of those that are no longer owed, and returns any that are still
// being sent.
pub fn Attempts.withdraw_others(edit self, kind: Kind, owed: [Dispatch]) -> List<Dispatch> {
  claim every dispatch: Dispatch {
    is_withdrawn = dispatch.kind() == kind and not owed.has(dispatch)
    result.has(dispatch) == (@running.has(dispatch) and is_withdrawn)
      and @retry_at.get(dispatch) == if is_withdrawn { none } else { (old @retry_at).get(dispatch) }
  }

  if not @retry_at.is_empty() {
    wanted = Set.of(owed)
    @retry_at.retain((dispatch, _) => dispatch.kind() != kind or wanted.has(dispatch))
  }

  @running.keys().filter(dispatch => dispatch.kind() == kind and not owed.has(dispatch))
}

fn Attempts.has_room_for(self, dispatch: Dispatch) -> Bool {
  claim if is_page_about(dispatch, :help) {
    result == (@running.count((other, _) => is_page_about(other, :help)) < 16)
  }

  claim if is_page_about(dispatch, :found_well) {
    result == (@running.count((other, _) => is_page_about(other, :found_well)) < 16)
  }

  claim if is_other_page(dispatch) {
    result == (@running.count((other, _) => is_other_page(other)) < 4)
  }

  claim if dispatch is :reminder(:help(_)) {
    result == (@running.count((other, _) => other is :reminder(:help(_))) < 32)
  }

  claim if dispatch is :reminder(:shared) {
    result == (@running.count((other, _) => other is :reminder(:shared)) < 1)
  }

  not @is_full(dispatch.pool())
}

fn Attempts.is_full(self, pool: Pool) -> Bool {
  @running.count((other, _) => other.pool() == pool) >= pool.places
}

// `is_done` says that it got through, or is no longer wanted. Returns what it listed.
pub fn Attempts.finish(
  edit self,
  dispatch: Dispatch,
  is_done: Bool,
  now: MonotonicTime,
) -> Listing {
  // Its place is freed, and if it failed, it's due again in 10 seconds.
  claim not @running.has(dispatch)
  claim is_done or @retry_at.get(dispatch) == now + 10s

  if not is_done { @retry_at[dispatch] = now + retry_after }
  @running.swap_remove(dispatch) else panic("only what was started can finish")
}

// A retry that there's no room for is waiting for another dispatch to end.
pub fn Attempts.until_next_retry(self, now: MonotonicTime) -> Duration {
  // A worker that sleeps this long never sleeps through a retry that there's room for.
  claim every dispatch, due in @retry_at {
    if @has_room_for(dispatch) { result <= max(due - now, 0s) }
  }

  var soonest = forever
  for dispatch, due in @retry_at {
    if @has_room_for(dispatch) { soonest = min(soonest, max(due - now, 0s)) }
  }

  soonest
}

spec fn Attempts.is_due(self, dispatch: Dispatch, now: MonotonicTime) -> Bool {
  if @retry_at.get(dispatch) is some(due) { due <= now } else { true }
}

spec fn is_page_about(dispatch: Dispatch, topic: Topic) -> Bool {
  dispatch is :page(page) and page.topic == topic
}

spec fn is_other_page(dispatch: Dispatch) -> Bool {
  is_page_about(dispatch, :unresolved) or is_page_about(dispatch, :worker)
}

// The same pages are being sent as before, and each has the same retry. Reminders may differ.
pub spec fn Attempts.has_same_pages(self, was: Attempts) -> Bool {
  every page: Page {
    @running.has(:page(page)) == was.running.has(:page(page))
      and @retry_at.get(:page(page)) == was.retry_at.get(:page(page))
  }
}
