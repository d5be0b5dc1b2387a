// The event loop. It owns the desk, and waits for the inbox, the dialers, the pagers and the clock
// all at once.
import children { Children }
import cli
import clock
import exec
import file_watch { TreeWatch }
import sockets { SignalQueue }
import tasks
import zone { Zone }
import ./desk { Agency, Desk, Page }
import ./dialer { Listener }
import ./inbox { Inbox, Message }
import ./logger { Logger }
import ./order { Stamps }
import ./pager { Attempts, Dispatch, Kind }
import ./store { State, Store }
import ./wording

pub data Options {
  agency: Agency,
  dialer: cli.Setting,
  pager: cli.Setting,
  call_time: Duration,
  drain_time: Duration,
}

// A wait doesn't notice that the clock has been set back within a day, or that the disk works
// again, so none is longer than this.
const longest_wait = 1m

// A call has to start within a second of coming due, even if the clock jumps to it.
const clock_check_interval = 500ms

// A drain gives up on the pager after this long with no page getting through.
const pager_patience = 1m

// How often the inbox is read if it can't be watched.
const poll_interval = 1s

type Trouble = saving | listing | reading(name: Text) | logging
type Job = call(line: Int) | pager(Dispatch)

type Worker {
  options: Options,
  inbox: Inbox,
  store: Store,
  state: State,
  log: Logger,
  watch: TreeWatch?,  // none if the system can't watch the inbox
  jobs: Children<Job>,
  last_progress: MonotonicTime,    // when a call last ended, or a page got through
  troubles: Set<Trouble> = Set(),  // those that staff have been told of, and that haven't ended
  attempts: Attempts = Attempts.new(),
  listeners: Map<Int, Listener> = Map(),  // by line
  logged: Map<Int, Size> = Map(),         // how much of each case's history is in the log
}

// Works until a signal comes, and then drains. Returns false if staff are still owed a page, or the
// state couldn't be saved. The caller holds the folder's lock.
pub fn run(top: Path, box: Inbox, options: Options, signals: SignalQueue) -> Bool {
  // Staff are only told that the worker was stopped once a signal has come.
  claim before Desk.drain(_, _) { SignalQueue.next returned some(_) }

  // Once it has set up the inbox's watch and lock, it only sleeps in `wait`.
  claim never uses Timer.sleep except [Worker.wait, file_watch.watch_tree, Inbox.attend]

  // Nor does it print, which would hold up everything until that was read.
  claim never uses Log except [Inbox.attend, logger.write_plainly]
  claim never uses Stdout

  // The programs that it runs only print to pipes of their own, and never share its streams.
  claim before exec.start(_, start) { start.output is :pipe and start.error is :pipe }

  // Between any two waits, it reads the inbox and reviews the cases.
  claim before Worker.wait(_, _, _) {
    after Worker.wait(_, _, _) returned _ { Inbox.names called and Desk.review called }
  }

  // Whatever it has learned, it sends the pages before it waits again.
  claim before Worker.wait(_, _, _) {
    (after Desk.hear(_, _, _, _) returned _ { Worker.send_pages called })
      and (after Desk.take_incoming(call: _) returned _ { Worker.send_pages called })
      and (after Desk.review(_, _, _) returned _ { Worker.send_pages called })
  }

  saved = Store.new(top)
  var worker = Worker {
    options,
    inbox: box,
    store: saved,
    state: saved.load(),
    log: Logger.new(),
    // The watch begins before the first listing, so that no message can arrive unseen between them.
    watch: file_watch.watch_tree(box.folder, []) catch _ { none },
    jobs: Children.new(0),
    last_progress: Clock.monotonic(),
  }

  worker.serve(signals)
  worker.drain(signals)
  is_complete = worker.report_unsent() and not worker.troubles.has(:saving)
  (take worker.log).finish()
  is_complete
}

fn Worker.serve(edit self, signals: SignalQueue) {
  // It doesn't wait until it has started every call that it can, and has run the dialers.
  claim before Worker.wait(_, _, _) {
    (after Desk.review(_, _, _) returned _ { Desk.start_call returned none })
      and after Desk.start_call(_, _, _) returned _ { Worker.run_dialers called }
  }

  // It sends the reminders before each wait too, but only once it has sent the pages.
  claim before Worker.wait(_, _, _) {
    after Desk.review(_, _, _) returned _ { Worker.send_reminders called }
  }

  claim before Worker.send_reminders(_) {
    after Desk.review(_, _, _) returned _ { Worker.send_pages called }
  }

  _attending = @inbox.attend()
  @logged = @history_sizes()
  @end_lost_calls()

  loop {
    now = @catch_up()
    while @state.desk.start_call(now, @options.agency) is not none {}
    @act()
    @send_reminders()
    if @wait(signals, longest_wait) is :signaled { return }
  }
}

fn Worker.drain(edit self, signals: SignalQueue) {
  // A drain never ends with a case still open.
  claim every case in @state.desk.cases { not case.is_open() }
  claim Desk.start_call never called
  claim Worker.send_reminders never called
  claim Desk.announce_stop called

  @log.line("draining")
  @last_progress = Clock.monotonic()
  for line, _ in @listeners { @jobs.set_time_limit(:call(line), @options.drain_time) }
  signaled_at = @catch_up()
  @state.desk.announce_stop(signaled_at, @options.agency.local)

  loop {
    now = @catch_up()
    @state.desk.drain(now)
    @act()
    @stop_other_pagers(:reminder, [])

    patience_left = @last_progress + pager_patience - Clock.monotonic()
    if @state.desk.calls().is_empty() and (@state.desk.pages().is_empty() or patience_left <= 0s) {
      return
    }

    _ = @wait(signals, if patience_left > 0s { patience_left } else { longest_wait })
  }
}

// Tells the desk all that has happened, and returns the time that it's been brought up to.
fn Worker.catch_up(edit self) -> Moment {
  // A call is judged by the numbers that the office had sent when it ended.
  claim before Desk.end_call(_, _, _, _, _) { Inbox.names called }

  // No message that's waiting is taken to follow a 9.
  claim before Desk.hear(_, _, _, _) { Inbox.names called }

  var from_dialers = List<children.Event<Job>>()
  while @jobs.next() is some(event) {
    if event is :output(:call(_), _) | :exited(:call(_), _) {
      from_dialers.push(event)
    } else {
      @handle(event)
    }
  }

  @read_inbox()
  for event in take from_dialers { @handle(event) }
  @log_news()  // The review may forget a case.
  @check_log()

  now = Clock.now()
  @state.desk.stamp_new_date(edit @state.stamps, now, @options.agency.local)
  @state.desk.review(now, @options.agency)
  now
}

// Carries out what the desk has decided. It's saved first, so that a crash can't leave a call out
// of the history.
fn Worker.act(edit self) {
  claim identical(@state.desk.cases, old @state.desk.cases)
  claim before dialer.start(_, _, _, _) { Store.save_if_changed called }

  @save()
  @send_pages()
  @run_dialers()
  @log_news()
}

type Waking = signaled | other

fn Worker.wait(edit self, signals: SignalQueue, longest: Duration) -> Waking {
  // It sets two timers, once each. That the first to run out ends the race is only tested.
  claim if succeeds {
    clock.sleep_until.calls.size == 1 and SignalQueue.next.calls.size == 1
  }

  // One watches the clock for the desk's next event.
  claim before clock.sleep_until(moment, check_every) {
    Desk.next_event returned moment and check_every < 1s
  }

  // The other runs out by then whatever the clock does, and by the pager's next retry.
  claim before SignalQueue.next(_, limit) {
    any Clock.now returned now {
      wake_at = (old @state.desk).next_event(now, now + longest, old @options.agency)
      Desk.next_event(now: now) called and limit <= max(min(wake_at - now, longest), 0s)
    }
  }

  claim before SignalQueue.next(_, limit) {
    any Clock.monotonic returned now { limit <= (old @attempts).until_next_retry(now) }
  }

  now = Clock.now()
  wake_at = @state.desk.next_event(now, now + longest, @options.agency)
  until_event = max(min(wake_at - now, longest), 0s)
  limit = min(until_event, @attempts.until_next_retry(Clock.monotonic()))
  (_, _, _, _, signal) = tasks.cancel_when_with(
    edit @jobs,
    () => tasks.race(
      () => wait_for_inbox(edit @watch),
      () => @log.wait_for_room(),
      () => clock.sleep_until(wake_at, clock_check_interval),
      () => wait_for_earlier_date(@state.desk, @options.agency.local),
      () => signals.next(limit),
    ),
    (edit jobs) => jobs.wait(),
  )

  if signal is none { :other } else { :signaled }
}

fn wait_for_inbox(edit watch: TreeWatch?) {
  if edit watch is some(tree) {
    _ = tree.next() catch _ {
      watch = none
      return
    }
  } else {
    _ = tasks.sleep(poll_interval)
  }
}

fn wait_for_earlier_date(desk: Desk, local: Zone) {
  while tasks.sleep(clock_check_interval) is :woke {
    if desk.has_date_gone_back(Clock.now(), local) { return }
  }
}

fn Worker.handle(edit self, take event: children.Event<Job>) {
  // A call isn't judged until all of its dialer's output has been heard.
  claim before Desk.end_call(_, line, ending, _, _) {
    Worker.hear(line: line, has_ended: true) returned _ and ending is not :lost
  }

  // It only counts as finished if its own dialer exited with 0 without being stopped.
  claim before Desk.end_call(_, line, ending, _, _) {
    (old event) is :exited(:call(own), run)
      and own == line
      and (ending is :finished) == (run.status is :exited(0))
  }

  // A retry is spaced from this time.
  claim before Desk.end_call(_, _, _, ended, _) { last Clock.now returned ended }

  // The number that was rung is compared under this worker's country code.
  claim before Desk.end_call(_, _, _, _, code) { code == (old @options).agency.policy.country_code }

  match take event {
    :output(:call(line), output) => @hear(line, output, has_ended: false)
    :exited(:call(line), result) => {
      @hear(line, [], has_ended: true)
      _ = @listeners.swap_remove(line)
      ending = dialer.ending(result.status)
      if ending is :dialer_failed { @log.line("line {line}: the dialer failed: {result.status}") }
      @state.desk.end_call(line, ending, Clock.now(), @options.agency.policy.country_code)
      @last_progress = Clock.monotonic()
    }
    :exited(:pager(dispatch), result) => @end_pager(dispatch, result.status)
    :error(_, output) | :output(:pager(_), output) => @log.add(output)
    :writable(_) => {}
  }
}

// ## The lines

// Nothing recorded when a crash cut these calls off. Each is given the latest end that it could
// have had, so that its retry isn't early, and doesn't wait out an outage twice.
fn Worker.end_lost_calls(edit self) {
  claim before Desk.end_call(_, _, ending, _, _) { ending is :lost }

  longest_call = @options.call_time + @options.drain_time + dialer.hang_up_time
  for call in @state.desk.calls() {
    @state.desk.end_call(call.line, :lost, min(Clock.now(), call.started + longest_call))
  }
}

// Dials the calls that the desk has started, and hangs up those that it no longer needs.
fn Worker.run_dialers(edit self) {
  claim every case in old @state.desk.cases {
    if case.call is some(call) { @listeners.has(call.line) }
  }

  claim every line, _ in @listeners {
    (old @listeners).has(line) or any dialer.start(_, call, _, _) returned _ { call.line == line }
  }

  claim before dialer.start(_, call, about, code) {
    code == (old @options).agency.policy.country_code
      and any case in old @state.desk.cases { case.call == call and case.person.name == about }
  }

  for case in @state.desk.cases {
    call = case.call else continue
    if not @listeners.has(call.line) {
      @listeners[call.line] = Listener.new()
      code = @options.agency.policy.country_code
      started = dialer.start(@options.dialer, call, case.person.name, code)
      if not @jobs.add(:call(call.line), started, @options.call_time, dialer.hang_up) {
        panic("a line has one call at a time")
      }
    }

    if case.has_needless_call() { @jobs.stop(:call(call.line)) }
  }
}

fn Worker.hear(edit self, line: Int, take output: List<u8>, has_ended: Bool) {
  // The desk hears just the signals that were read, and on their own line.
  claim before Desk.hear(_, heard_on, signal, _) {
    heard_on == line and any Listener.read(_, _, _) returned signals { signals.has(signal) }
  }

  claim any Listener.read(_, _, _) returned signals {
    every signal in signals { Desk.hear(signal: signal) called }
  }

  heard = @listeners[line].read(output, has_ended)
  for count, signal in heard {
    invariant every done in heard[..count] { Desk.hear(signal: done) called }

    now = Clock.now()
    @state.desk.hear(line, signal, now)
    if signal is :help_key { @state.stamps.mark(now) }
  }
}

// ## Staff

fn Worker.send_pages(edit self) {
  // Staff never get good news of a case while they're still owed its alarm.
  claim before pager.start(_, dispatch) {
    dispatch is :page(page) and not (old @state.desk).is_ahead_of_alarm(page)
  }

  // Every other page that's owed is put forward.
  claim any Attempts.start_some(_, owed, _, _) returned _ {
    owed == (old @state.desk).pages_to_send().map(page => Dispatch.page(page))
  }

  @run_pagers(:page, as_dispatches(@state.desk.pages_to_send()))
}

fn as_dispatches(pages: [Page]) -> List<Dispatch> { pages.map(page => Dispatch.page(page)) }

// It's the last thing in a turn, so that no page or call waits for it.
fn Worker.send_reminders(edit self) {
  // Each that's due is put forward.
  claim any Attempts.start_some(_, owed, _, _) returned _ {
    owed == (old @state.desk).reminders().map(reminder => Dispatch.reminder(reminder))
  }

  // It takes no page's place, and stops no page.
  claim @attempts.has_same_pages(old @attempts)
  claim before Children<Job>.stop(_, job) { job is :pager(:reminder(_)) }

  // Like a page, a reminder mustn't bring good news that a request for help has overtaken.
  for dispatch, listing in @attempts.running {
    if dispatch is :reminder(_) and @state.desk.has_overtaken(listing) {
      @jobs.stop(:pager(dispatch))
    }
  }

  @run_pagers(:reminder, @state.desk.reminders().map(reminder => Dispatch.reminder(reminder)))
}

// `owed` has all of this kind that should go now.
fn Worker.run_pagers(edit self, kind: Kind, owed: [Dispatch]) {
  // The pager is run for each that has a place.
  claim after Attempts.start_some(_, _, _, _) returned started {
    every dispatch in started { pager.start(dispatch: dispatch) called }
  }

  @stop_other_pagers(kind, owed)
  starting = @attempts.start_some(owed, @state.desk, Clock.monotonic())
  for count, dispatch in starting {
    invariant every done in starting[..count] { pager.start(dispatch: done) called }

    listing = @attempts.running[dispatch]
    text = wording.dispatch_text(@state.desk, dispatch, listing, @options.agency.local)
    job = Job.pager(dispatch)
    if not @jobs.add(job, pager.start(@options.pager, dispatch), pager.time_limit) {
      panic("nothing is sent twice at once")
    }

    // If the pager doesn't take its input, that shows in how it ends.
    _ = @jobs.send(job, text)
    @jobs.close(job)
  }
}

fn Worker.stop_other_pagers(edit self, kind: Kind, owed: [Dispatch]) {
  for dispatch in @attempts.withdraw_others(kind, owed) { @jobs.stop(:pager(dispatch)) }
}

fn Worker.end_pager(edit self, dispatch: Dispatch, status: exec.ExitStatus) {
  // A page or a reminder is only marked as sent if its own pager said so.
  claim before Desk.mark_paged(_, page, _) { dispatch == :page(page) and status is :exited(0) }
  claim before Desk.mark_reminded(_, reminder, _, _) {
    dispatch == :reminder(reminder) and status is :exited(0)
  }

  // A reminder's end does nothing to a page, and doesn't prolong a drain.
  claim if dispatch is :reminder(_) {
    @attempts.has_same_pages(old @attempts) and @last_progress == old @last_progress
  }

  // A page that was withdrawn leaves no retry for later good news to wait out.
  is_done = status is :exited(0) or (status is :canceled and dispatch is :page(_))
  listing = @attempts.finish(dispatch, is_done, Clock.monotonic())
  match (status, dispatch) {
    (:exited(0), :page(page)) => {
      @log_sent_alert(page)
      @state.desk.mark_paged(page, Clock.now())
      @last_progress = Clock.monotonic()
    }
    (:exited(0), :reminder(reminder)) => {
      @log.line(wording.reminded_text(listing.numbers))
      @state.desk.mark_reminded(reminder, listing, Clock.now())
    }
    (:canceled, _) => {}
    else => {
      what = if dispatch is :reminder(_) { " on a reminder" } else { "" }
      @log.line("the pager failed{what}, and will be run again: {status}")
    }
  }
}

// Returns true if there's nothing to report. The next run sends these pages, but there may be none.
fn Worker.report_unsent(edit self) -> Bool {
  unsent = @state.desk.pages()
  for page in unsent {
    @log.add("NOT SENT: {wording.page_text(@state.desk, page, @options.agency.local)}\n")
  }

  unsent.is_empty()
}

// ## The disk

// The people still need their calls, so trouble with the disk never stops the worker. Staff are
// told once, and each turn tries again.
fn Worker.note_trouble(edit self, trouble: Trouble, message: Str) {
  if not @troubles.add(trouble) { return }
  @log.line(message)
  @state.desk.add_alert(:trouble(message), Clock.now())
}

fn Worker.read_inbox(edit self) {
  names = @inbox.names() catch e {
    return @note_trouble(:listing, "can't read the inbox, which may have requests for help: {e}")
  }

  _ = @troubles.swap_remove(:listing)
  for name in names {
    if @state.applied.has(name) { continue }
    message = @inbox.read(name) catch e {
      @note_trouble(:reading(name), "can't read inbox/{name}, which may be a request for help: {e}")
      continue
    }

    @apply(message, message.stamp(name))
    @state.applied.add(name)
  }
}

fn Worker.apply(edit self, message: Message, stamp: Moment) {
  // An incoming call reaches the desk. It's logged with its case's history, or else here.
  claim if message.content is :incoming(call) {
    Desk.take_incoming(call: call) returned true
      or (Desk.take_incoming(call: call) returned false and Logger.line called)
  }

  // So does a take or a close, and it's logged.
  claim if message.content is :action(action) {
    Desk.take_action(action: action) called and Logger.line called
  }

  // Each is applied with the time that it was sent, in the place that its stamp gives it.
  claim before Desk.take_incoming(arrival: given) {
    Stamps.place(stamp: stamp, sent_at: message.at) returned given
  }

  claim before Desk.take_action(arrival: given) {
    Stamps.place(stamp: stamp, sent_at: message.at) returned given
  }

  arrival = @state.stamps.place(stamp, message.at, Clock.now())
  @state.desk.note_message_date(arrival, @options.agency.local)
  match message.content {
    :requests(batch) => for id in @state.desk.take_requests(batch, arrival.at(), @options.agency) {
      @log.line("ignored a request, since {id} isn't enrolled")
    }
    :incoming(call) => {
      // A page that has just been withdrawn mustn't pass for the one that this call brings.
      if call.key is :well {
        @stop_other_pagers(:page, as_dispatches(@state.desk.pages()))
      }

      if not @state.desk.take_incoming(call, arrival, @options.agency) {
        @log.line("{wording.incoming_text(call)}, which fits no case")
      }
    }
    :action(action) => {
      is_known = @state.desk.take_action(action, arrival)
      note = if is_known { "" } else { ", but it's gone" }
      label = wording.follow_up_label(@state.desk, action.number)
      @log.line("{label}: {wording.deed_text(action.by, action.deed)}{note}")
    }
  }
}

fn Worker.save(edit self) {
  // A message only leaves the inbox once its effect is on the disk.
  claim before Inbox.remove(_, _) { Store.save_if_changed returned _ }

  {
    @store.save_if_changed(@state)
    if not @state.applied.is_empty() { @inbox.remove(@state.applied) }
  } catch e {
    return @note_trouble(:saving, "can't save, so a restart would repeat some calls: {e}")
  }

  @state.applied.clear()
  _ = @troubles.swap_remove(:saving)
}

// ## The log

// Cases are forgotten after two days, so this is the lasting record.
fn Worker.log_news(edit self) {
  for case in @state.desk.cases {
    for entry in case.history[(@logged.get(case.number) else 0)..] {
      @log.line("{case.person.id}: {wording.event_text(entry.event)}")
    }
  }

  @logged = @history_sizes()
}

// An alert has no history, and is dropped once it's sent.
fn Worker.log_sent_alert(edit self, page: Page) {
  if not @state.desk.alerts.any(alert => alert.number == page.number) { return }
  text = wording.page_text(@state.desk, page, @options.agency.local)
  @log.line("paged staff: {text.cut('\n').0}")
}

fn Worker.check_log(edit self) {
  @log.write_some()
  if @log.has_overflowed {
    @note_trouble(:logging, "the log isn't being read, and lines of it are being lost")
  } else {
    _ = @troubles.swap_remove(:logging)
  }
}

fn Worker.history_sizes(self) -> Map<Int, Size> {
  Map.of(@state.desk.cases, case => (case.number, case.history.size))
}
