# reassure

A worker that phones people who live alone, once a day, over a few shared lines. If someone doesn't
press 1, it tries again around their routines, then calls their contacts in order, and then pages
staff with the history. Pressing 9 pages staff at once. A free line always goes to the case with the
least time left. Staff are reminded of each page until one of them says what was found.

## Try it

Build it with `stet build`, which writes tmp/main. The demo has a pretend telephone, and a pager that
prints its pages in the log.

    tmp/main send tmp/desk demo/people.jsonl
    tmp/main run tmp/desk --dialer demo/dialer --pager demo/pager --lines 4 --retry-after 2s

While that runs, in another terminal:

    tmp/main incoming tmp/desk --key well --from 5550108
    tmp/main incoming tmp/desk --key help --from 5550101
    tmp/main status tmp/desk
    tmp/main take tmp/desk 1 --by Sam
    tmp/main close tmp/desk 1 --by Sam --note "ambulance came"

Ctrl-C drains the worker. Each person has one case a day, so remove tmp/desk to see it again.

## Commands

Each takes the folder where the worker keeps its state. Run them all as one user. Times are on the
machine's clock, or in the zone that TZ names. They exit with 2 for a bad option or request, and with
1 for any other failure.

**`run`** is the worker, and logs each event to standard error. `run --help` lists its options. By
default it has 2 lines, tries someone 3 times 10 minutes apart, and hands a case to staff an hour
after the person's hours end. At SIGTERM, SIGINT or SIGHUP it *drains*: it starts no more calls,
gives those in progress 20 seconds, and hands every open case to staff. After a crash, start it
again, and it goes on from where it was.

**`send`** passes on requests from a file or standard input, one on each line. If any is malformed,
none is sent. `routines`, `days`, `absences` and `contacts` are optional. Enrolling an id again
replaces all of its details, including its absences. **Never give an id to a second person,** even
after a withdrawal. Nothing checks that. The first person's calls would stop, and their follow-ups
would send staff to the second.

    {"type":"enroll","id":"kay","name":"Kay Lund","phone":"+15550151","hours":{"from":"09:00","to":"10:30"},"routines":[{"from":"09:15","to":"09:45","days":["mon","thu"]}],"absences":[{"from":"2027-07-01","to":"2027-07-14"}],"contacts":[{"name":"Lee Lund","phone":"+15550161"}]}
    {"type":"away","id":"kay","dates":{"from":"2027-08-02","to":"2027-08-02"}}
    {"type":"withdraw","id":"kay"}

**`incoming`** is for the phone system to run when a caller has pressed a key. Add `--person ID` if
the caller gave one. It exits with 3 if the call was saved but the worker is stopped or draining. On
any exit but 0, put a caller who needs help through to a person. Confirming by an incoming call needs
caller ID: `--key well` only counts if `--from` is the person's own number or a contact's.

**`status`** prints the follow-ups, and then today's and yesterday's other cases, with their histories.

**`take FOLDER NUMBER --by NAME`** says who is dealing with a follow-up, and replaces any earlier take.

**`close FOLDER NUMBER --by NAME --note TEXT`** ends one, taken or not, and says what was found. Both
exit with 0 once they're saved, even with no worker running, and count as of when they were sent. They
exit with 2 if `status` doesn't show that number as waiting or taken.

## Country codes

With `run --country-code CODE`, each number has a *full form*. CODE is one to three digits, and doesn't
begin with 0. A number that's all digits loses one leading 0, if it has one, and gets `+` and CODE in
front, even if it already begins with those digits. Anything else is its own full form.

| CODE | Number | Full form |
|-|-|-|
| 1 | `5550151` or `+15550151` | `+15550151` |
| 1 | `15550151` | `+115550151` |
| 44 | `02079460001` | `+442079460001` |
| 44 | `anonymous` | `anonymous` |

The dialer gets the full form, and two numbers match when their full forms are equal. Numbers are
still saved, and shown in `status`, pages and the log, as they were enrolled or came in. The option
belongs to the running worker, so it also applies to open cases and to calls that came in while none
ran. Nobody has to be enrolled again when it's added, changed or dropped. Without it, numbers are
dialed and compared just as they're spelled.

## Follow-ups and reminders

Each case that's handed to staff, and each request for help that fits no case, is a *follow-up*. It's
waiting, taken or closed. Its number, such as `#12`, ends the first line of its pages and of its entry
in `status`, where it stays through the day after it's closed. Only `close` ends it, and a new request
for help on its case makes it waiting again.

A waiting follow-up is overdue `--remind-after` (5 minutes) after its latest page or reminder got
through, not counting `found_well`. A taken one is waiting and overdue `--visit-time` (an hour) after
the take. Reminders begin with `STILL WAITING`, and are logged. Each overdue request for help gets its
own, with the topic `help` and its history. The others share one, with the topic `unresolved` and a
line for each, at most once in each `--remind-after`. A drain starts none and waits for none.

## The dialer and the pager

`DIALER --line=1 --role=person --number=+15550151 --about=NAME` places one call, plays the greeting,
and exits when the call is over. The role is `person` or `contact`, and NAME is whom the call is
about. It prints each of these on a line as it happens: `human`, `machine`, `busy`, `no-answer`,
`key 1` and `key 9`. Other lines are ignored. SIGTERM tells it to hang up. A 1 only counts if the
dialer then exits with 0 by itself, so it should end the call well within `--call-time`. The number
also has to be the person's own or a contact's at that time.

`PAGER --topic=help` reads a message from standard input, and exits with 0 once staff have it. The
topic is `help`, `unresolved`, `found_well` or `worker`. If it fails or takes over 30 seconds, it's
run again 10 seconds later, so staff may get a page twice. What it prints goes to the log. A
`found_well` page waits until its case's `help` and `unresolved` pages have got through.

**Whatever a pager leaves running is killed when it exits,** even under `nohup` or `setsid`. So one
that sends in the background, as some mail commands do, loses pages that are logged as sent.

**`run` doesn't check that the pager exists.** With a wrong name it starts, `incoming` exits with 0,
and only the log says that no page can go. Try a request for help after any change.

## What's proved

These are about the worker's decisions. They take the dialer's word for who answered, the phone
system's for who called, and the clock's for the time. Where a call or a page *starts*, it's proved
that the worker tries to run the dialer or the pager, which may still fail.

The worker works in turns. It reads its messages, *reviews* the cases against the clock, starts the
calls and pages that are due, and then waits. A page is *owed* from when it's decided on until it's sent.
Each message has a *stamp*, which gives its place in the order of sending.

**Everyone is accounted for**
- Once someone's next hours have begun, a review leaves a case for each day that has come due, unless
  they were away. Missed days may share one. No request wipes out such a day, and only their own
  withdrawal takes someone off the list.
- A case is only excused by that person's absence on its day, or their withdrawal before its deadline.
- Taking back the absence that excused today's latest case, before the hours end, makes that person
  due today again. No other request does, short of withdrawing and enrolling again.
- If the clock shows an earlier day than the worker last saw, everyone whose hours haven't ended is
  due on it again, unless their case for it is still waiting for its first call. A review sees to that
  before it opens cases.
- A review leaves no case open past its deadline, and a drain never ends with one open. No case is
  dropped while it's open, on a line or owed a page, and nothing is taken out of a history. A closed
  case's outcome can only change to a request for help.
- A drain leaves a page owed that lists everyone who was still to be called that day.

**Numbers**
- A full form follows the rule above, and two numbers match just when theirs are equal. So an enrolled
  number matches its own full form, and two different numbers that begin with `+` never match. With no
  country code, only the same spelling matches.
- The rules below compare numbers in that way too.
- A request for help from an enrolled person's own number puts them among those for its page to name.

**Confirming**
- A case is only confirmed if 1 was pressed on its own call, and the dialer reported a person and no
  machine and then exited with 0 by itself, or if a caller said that all is well. A call that ends in
  any other way changes no outcome, and brings staff no good news. Nor does one whose number is no
  longer the person's own or a contact's. The worker lists its inbox before it judges a call.
- At a number that still is, such a 1 does confirm an open case when the call ends, unless 9 was
  pressed too. If staff have the case by then, they're owed the good news, unless a page for help has
  named the person during the call.
- Once a case has a request for help, it only owes staff good news that a caller gave after that, by
  its stamp or by a clock that agrees with the stamps.
- A request for help holds back older good news about everyone whom its page is to name, on all of
  their cases. Unsent good news is withdrawn, unless a caller gave it after the request. None is paged
  for a call that was already going, or that came in earlier and is read later. The request changes no
  outcome but that of the case that it goes on.
- An incoming call only counts for the latest case of the one person that it can mean (NOTES.md has
  the rule), and only if that search had begun. Good news from their own number or a contact's then
  does confirm it, if it's open. Good news from any other number, or none, changes no case.

**Staff**
- The reason that a case goes to staff is true. Help was asked for; or the person and every contact
  were called, and no retry fits; or the deadline passed; or a signal came; or its days ended with no
  call; or its day is later than the clock's. A call counts here even if its dialer failed, or it
  went to a number that has since been corrected. So "everyone was tried" doesn't mean that their
  phones rang.
- Once 9 is pressed on a call, its case is with staff as a request for help, whatever follows. An
  incoming request for help, from anyone, leaves a page owed that has that call in it. If it goes on
  a case by an id, the page is also to name everyone else who's enrolled at the calling number.
- Each case that's handed to staff is owed a page, and a page stays owed until its pager exits with 0.
  Only good news is ever withdrawn, and only by a new page for help.
- The worker runs the pagers before each wait. A page for help then starts, however many pages of
  other kinds there are, unless 16 for help are running, or its own case's is, or that failed in the
  last 10 seconds.
- A `found_well` page never starts while its case is owed a `help` or `unresolved` page. Otherwise it
  starts like one for help, with 16 places of its own, and it takes no other page's place.
- No dialer or pager shares the worker's standard output or error.

**Following up**
- After a review or a drain, each case that staff have has a follow-up. So does each request for help,
  as soon as it's read. No follow-up is closed except by a `close`, or dropped before that.
- A take or a close goes in the follow-up's history, and changes no case, page or other follow-up. It
  only counts if it came after the latest request: by its stamp, because its sender had seen that
  request, or by a clock that agrees with the stamps. Such a close does close it.
- A request for help on a case leaves its follow-up waiting, unless it was taken or closed while the
  request was still to be read. A close with an earlier stamp than the request never ends it, whichever
  is read first, and whatever the clock said.
- A `help` or `unresolved` page that gets through starts the wait for a reminder. A review makes a
  follow-up overdue just when that wait or its take has run out, and the worker doesn't pick a later
  time to wake. A clock that's set back leaves no wait with more than its full time to run.
- Before each wait, the worker starts a reminder for each overdue request for help. It starts the
  shared one if any other is overdue and `--remind-after` has passed since the last. One is only put off
  if it's being sent, has just failed, or too many reminders are running. It only counts as sent if its
  pager exits with 0.
- Reminders are started after the other pages, take none of their places and stop none of them. They
  change no case. A drain starts none.

**Calling**
- A line has one call at a time, and a number is on one line at a time. Of the cases that could call,
  the one with the earliest deadline does. Before it waits, the worker has started every call that it
  could, and in a drain it starts none.
- A call to the person never starts before the day's hours or during one of its routines, and a
  retry never starts after the hours. Those are the hours and routines that the case opened with.
  Contacts come after the person, in order, and once each.
- No retry comes sooner than `--retry-after` from the end of the last try, or goes beyond `--tries`.
  While one still fits, it's the case's next call, and is due at the first moment that it fits.
- The time that the worker picks to wake is never after a call could start on a free line, someone's
  hours begin, an open case runs out, or a failed page can be sent again. Each wait is given a time
  limit that's no later, and after it the worker reads the inbox and reviews the cases.

## What's only tested

- Starting each call within a second of its coming due. The proof stops at the limit that a wait is
  given. It doesn't cover the wait really ending then, or the time to compute and to save. A slow
  save delays a page too.
- Waking early for a message, a dialer's output, a signal, or a clock that jumps forward or to an
  earlier day.
- That someone who's due again then gets just one more case.
- Which weekday a date is, and hours and routines at times that the clocks skip. Otherwise a case is
  proved to open with its own day's hours, routines and deadline.
- Splitting the dialer's output into lines, and passing each program's output and exit on to its call
  or page. So it's only tested that the worker notices a key, a call's end or a page that got through.
- The arguments that a program is run with, including the number in its full form.
- What pages and reminders say, including that the names, numbers and contacts in them are the latest.
- Whom else a request for help is listed as concerning, if it fits no case.
- That a dialer which exits with 0 once it's told to hang up is reported as hung up.
- When a call that a crash cut off is taken to have ended, which its retry is spaced from.
- That a later message gets a later stamp, and that the inbox is read in that order. So it's only
  tested that messages count in the order they were sent.
- Stopping a pager whose good news was withdrawn, and telling which of two incoming calls is older if
  one is read late or the clock is set back.
- That a follow-up's page is owed until the wait for its first reminder starts, that its number is
  new, and which follow-ups a reminder lists and counts for.
- That the latest take wins, that a reminder has no older good news on its line, and that a drain
  doesn't wait for a reminder.
- What `status` lists and counts, which numbers `take` and `close` accept, and the follow-ups that a
  state from before them starts with.
- What the log says, and that the work goes on while nobody reads it.
- Reading options and requests.
- The inbox and the saved state, and so all that happens across a crash. They're tried with kills,
  power cuts, a failing disk and generated weeks of outages.

Checked at run time: a saved state that breaks the claims on a case or on the desk is refused, and so
is one with a follow-up that has lost its case.

## Limits

A hung disk holds up every page, even one for help, since the worker saves before it pages.

With 10,000 people due at once, the worker used under 40 MB, and paged a request for help in 70 ms. It
saves all of its state at each change, so a drain that handed over all 10,000 took nearly two minutes.
Follow-ups that are never closed stay in that state, and slow each save. Each command that sends a
message reads that state for its stamp, which then took about 6 ms.

A page that comes up while reminders are being started waits for them to start, but not to end. With
3,000 requests for help overdue, a new one was paged within 0.1 s.

While the state can't be saved, a new follow-up's number isn't saved either. If the worker then
crashes, that number may be given to another, so check the name in `status` before closing it.

The worker only knows that the date has gone back if it ran on the later day, or a message was sent on
it. If it was stopped all that time, those who already have a case with the corrected date aren't
called again that day. To make someone due, withdraw them and enroll them again before their hours end.

If a command can't read the saved state, its message is still saved. It follows those that are waiting,
but only the clock places it among those that have been applied.

These bugs from REVIEWS.md remain:
- While the worker is stopped, `status` counts and lists older confirmations as "since yesterday".
- An absence that's sent late in an outage may not excuse a day before the outage's latest, which then
  goes to staff.
- With hundreds of lines, the calls can use up the limit on open files. A page for help is then late,
  and dialers that can't start count as tries.
- After an outage, the log dates call-ins and confirmations at the restart, and their real days are lost.
- A crash can leave a hand-over out of the log, or leave a `confirmed` there that never counted.
- Once, a worker that was started straight after `kill -9` said that another was using its folder.
