# reassure

This program makes a daily phone call to older people who live alone and have asked for one, and
tells someone if they may be in trouble. It's for an agency on aging. The agency's office enrolls each
person, with the hours when they'd like their call and the relatives or neighbors who are their
*contacts*. The agency's own *staff* are paged when someone needs to be checked on.

Each person has a *case* on each day that they're due, which is that day's search for them and its
history. A long-running *worker* phones them, and the case is *confirmed* if they press 1. If they
don't, it tries again around their *routines*, such as a bath or a walk, and then calls their contacts
in order. A contact can press 1 for them, and either can call in to do so. If nobody does, the case is
*handed to staff*, who get a page with its history. Pressing 9 asks for help, and pages staff at once.
A case is *excused* if the person is away or has withdrawn.

The worker shares a few phone lines, and gives a free one to the case with the least time left.
Whoever runs it supplies two programs of their own: a *dialer* that places one call, and a *pager* that
gets one message to staff.

## Try it

The demo has six people, a pretend telephone, and a pager that prints its pages in the log. From the
top of this folder, build the program, enroll the people and start the worker:

    stet build
    tmp/main send tmp/desk demo/people.jsonl
    tmp/main run tmp/desk --dialer demo/dialer --pager demo/pager --lines 4 --retry-after 2s

`send` says that its requests are saved but no worker is running yet. The worker then logs each call.
Ada presses 1, and Eva presses 9, so staff get a page that begins `HELP NEEDED`. Ben's answering
machine doesn't count, but his second contact confirms that he's well. Nobody answers for Gus, so after
about ten seconds you'll see this page, with your own date and times:

    UNRESOLVED: Gus Petrov (gus), 5550100, due 2027-01-08, #4
      contacts: Hana Petrov 5550142
      Jan 8 18:34:04 called Gus Petrov 5550100: no answer
      Jan 8 18:34:07 called Gus Petrov 5550100: no answer
      Jan 8 18:34:10 called Gus Petrov 5550100: no answer
      Jan 8 18:34:11 called Hana Petrov 5550142: a machine answered, 1 was pressed
      Jan 8 18:34:12 handed to staff: everyone was tried, and nobody confirmed

Ida's and Joe's phones ring for a minute. While they do, open another terminal. Have Ida call in, and
then deal with Gus's page, which is number 4, as a member of staff would:

    tmp/main incoming tmp/desk --key well --from 5550108
    tmp/main take tmp/desk 4 --by Sam
    tmp/main close tmp/desk 4 --by Sam --note "out shopping"
    tmp/main status tmp/desk

`status` then shows Ida as confirmed, Gus as closed, and Eva as still waiting for staff. Ctrl-C stops
the worker, which takes up to 20 seconds and hands Joe to staff. Each person has one case a day, so
remove tmp/desk to see it all again.

## Commands

Each command takes the folder where the worker keeps its state. `send`, `incoming`, `take` and `close`
leave a *message* there, which waits until a worker reads it. Run them all as one user. Times are on the
machine's clock, or in the zone that TZ names. A command exits with 2 for a bad option or request, and
with 1 for any other failure.

**`run`** is the worker, and logs each event to standard error. `run --help` lists its options. By
default it has 2 lines, tries someone 3 times 10 minutes apart, and hands an open case to staff at
its *deadline*, which is an hour after the person's hours end. At SIGTERM, SIGINT or SIGHUP it
*drains*: it starts no more calls, gives those in progress 20 seconds, and hands every open case to
staff. After a crash, start it again, and it goes on from where it was.

**`send`** passes on the office's requests from a file or standard input, one on each line. If any is
malformed, none is sent. `routines`, `days`, `absences` and `contacts` are optional. Enrolling an id
again replaces all of its details, including its absences. **Never give an id to a second person,**
even after a withdrawal. Nothing checks that. The first person's calls would stop, and their follow-ups
would send staff to the second.

    {"type":"enroll","id":"kay","name":"Kay Lund","phone":"+15550151","hours":{"from":"09:00","to":"10:30"},"routines":[{"from":"09:15","to":"09:45","days":["mon","thu"]}],"absences":[{"from":"2027-07-01","to":"2027-07-14"}],"contacts":[{"name":"Lee Lund","phone":"+15550161"}]}
    {"type":"away","id":"kay","dates":{"from":"2027-08-02","to":"2027-08-02"}}
    {"type":"withdraw","id":"kay"}

**`incoming`** is for the phone system to run when a caller has pressed a key. Add `--person ID` if
the caller gave one. It exits with 3 if the call was saved but the worker is stopped or draining. On
any exit but 0, put a caller who needs help through to a person. Confirming by an incoming call needs
caller ID: `--key well` only counts if `--from` is the person's own number or a contact's.

**`status`** prints the follow-ups (see below), and then today's and yesterday's other cases, with
their histories.

**`take FOLDER NUMBER --by NAME`** says who is dealing with a follow-up, and replaces any earlier take.

**`close FOLDER NUMBER --by NAME --note TEXT`** ends one, taken or not, and says what was found. Both
exit with 0 once they're saved, even with no worker running, and count as of when they were sent. They
exit with 2 if `status` doesn't show that number as waiting or taken.

## Follow-ups and reminders

Each case that's handed to staff, and each request for help that fits no case, is a *follow-up*. It's
waiting, taken or closed. Its number, such as `#12`, ends the first line of its pages and of its entry
in `status`, where it stays through the day after it's closed. Only `close` ends it, and a new request
for help on its case makes it waiting again. If a 1 comes for a case that staff already have, they're
paged this *good news*, as `found_well`. The case stays with them, and its reminders go on.

A waiting follow-up is overdue `--remind-after` (5 minutes) after its latest page or reminder got
through, not counting `found_well`. A taken one is waiting and overdue `--visit-time` (an hour) after
the take. Reminders begin with `STILL WAITING`, and are logged. Each overdue request for help gets its
own, with the topic `help` and its history. The others share one, with the topic `unresolved` and a
line for each, at most once in each `--remind-after`. A drain starts none and waits for none.

## The dialer and the pager

`DIALER --line=1 --role=person --number=+15550151 --about=NAME` places one call, plays the greeting,
and exits when the call is over. The role is `person` or `contact`, and NAME is whom the call is
about. It prints each of these on a line as it happens: `human`, `machine`, `busy`, `no-answer`,
`key 1` and `key 9`. Other lines are ignored. SIGTERM tells it to hang up. A 1 only counts if the
dialer then exits with 0 by itself, so it should end the call well within `--call-time`. The number
also has to be the person's own or a contact's at that time.

`PAGER --topic=help` reads a message from standard input, and exits with 0 once staff have it. The
topic is `help`, `unresolved`, `found_well` or `worker`. If it fails or takes over 30 seconds, it's
run again 10 seconds later, so staff may get a page twice. What it prints goes to the log. A
`found_well` page waits until its case's `help` and `unresolved` pages have got through.

**Whatever a pager leaves running is killed when it exits,** even under `nohup` or `setsid`. So one
that sends in the background, as some mail commands do, loses pages that are logged as sent.

**`run` doesn't check that the pager exists.** With a wrong name it starts, `incoming` exits with 0,
and only the log says that no page can go. Try a request for help after any change.

## Country codes

With `run --country-code CODE`, each number has a *full form*. CODE is one to three digits, and doesn't
begin with 0. A number that's all digits loses one leading 0, if it has one, and gets `+` and CODE in
front, even if it already begins with those digits. Anything else is its own full form.

| CODE | Number | Full form |
|-|-|-|
| 1 | `5550151` or `+15550151` | `+15550151` |
| 1 | `15550151` | `+115550151` |
| 44 | `02079460001` | `+442079460001` |
| 44 | `anonymous` | `anonymous` |

The dialer gets the full form, and two numbers match when their full forms are equal. Numbers are
still saved, and shown in `status`, pages and the log, as they were enrolled or came in. The option
belongs to the running worker, so it also applies to open cases and to calls that came in while none
ran. Nobody has to be enrolled again when it's added, changed or dropped. Without it, numbers are
dialed and compared just as they're spelled.

## What's proved, and what's only tested

These are the promises to the person who's called. A proof covers every input, but only covers the
worker's decisions. It takes the dialer's word for who answered, the phone system's for who called,
and the clock's for the time. Where a call or a page is proved to start, the worker tries to run the
dialer or the pager, and that may still fail. A worker that's draining starts no calls or reminders.

**You're only marked well if a person says so.** It's proved that your case is only confirmed by a 1
from a number that's now yours or a contact's. On a call that the worker made, a person has to answer,
no machine may be heard, and the call has to end properly. Such a 1 does confirm your open case,
unless 9 was pressed too. A call that comes in only confirms you if your search had begun, and it can
mean nobody else. It's only tested that the worker notices what the dialer prints and when it exits,
and that a call which was hung up is reported that way.

**If you ask for help, staff are told.** It's proved that each request for help that's read leaves a
page to be sent, which stays until a pager reports success. The worker starts that page before it next
waits, however busy the lines are and whatever other kinds of page are being sent. It's only put off
if 16 pages for help are being sent, or one for the same case is being sent or has just failed. If you
call from your own phone, you're among those for the page to name. What a page says is only tested,
and so is that it goes while nobody reads the log.

**You aren't forgotten.** It's proved that each day on which you're due and not away gets a case once
your hours begin, though missed days may share one. Only your own absence or withdrawal excuses it.
The worker checks the cases whenever it wakes, and leaves none open past its deadline or at the end of
a drain. A case that's handed over always leaves a page to be sent, for a reason that's true. But
**"everyone was tried" doesn't mean that their phones rang,** since a call counts even if its dialer
failed or its number has since been corrected. If the worker sees the date go back before your hours
end, it's proved that you're due again, unless that day's case is still waiting for its first call.
That you then get just one more case is only tested.

**You're called at the right times.** It's proved that you aren't phoned before the hours or during
the routines that your case opened with. No retry comes early, after your hours or beyond `--tries`,
and one that still fits comes next. Your contacts come after you, in order and once each. A line has
one call at a time, a number is on one line at a time, and the earliest deadline goes first. The
worker starts every call that it can before it waits, and never plans to wait past the next. That a
call really starts within a second is only tested. So are the number that the dialer is given, which
weekday a date is, and times that the clocks skip.

**Old good news won't call off your help.** It's proved that a request for help withdraws the unsent
good news about everyone whom its page is to name, unless a caller gave it after the request. None is
paged for a call that was already going, or for a message that the worker finds to be older. Good news
also never goes ahead of its case's `help` or `unresolved` page. It's only tested that messages are
put in the order they were sent, that a pager which is sending withdrawn news is stopped, and that
reminders leave that news out.

**You stay on the staff's list until one of them closes it.** It's proved that each case with staff
and each request for help gets a follow-up, and that only a `close` ends one. A close that's placed
before your request in the order of messages never ends it, whichever is read first and whatever the
clock said. A follow-up becomes overdue when its wait runs out, and the worker then starts its
reminder. That's only put off while it's being sent or has just failed, if 32 reminders for help are
running, or until the shared one may go again. Reminders start after pages, take none of their places
and stop none. It's only tested that each follow-up has a new number and a page that starts its first
wait, which follow-ups a reminder lists, that it has your latest details, and that the latest take
wins.

**Your phone is known to be yours.** It's proved that two numbers match just when their full forms are
equal, and that with no country code only the same spelling matches.

**All that happens across a crash is only tested,** with kills, power cuts, a failing disk and
generated weeks of outages. So are reading options and requests, which numbers `take` and `close`
accept, waking for a message or a signal, and what `status` and the log say. A saved state is checked
each time it's read, and is refused if it breaks the rules on its cases or has a follow-up that has
lost its case.

To check all of this, run `stet prove --thorough` and `stet test --thorough --scripts`.
`stet prove --list-claims` gives the exact claims, and NOTES.md has the finer rules.

## Limits

A hung disk holds up every page, even one for help, since the worker saves before it pages. A slow one
delays calls and pages too.

With 10,000 people due at once, the worker used under 40 MB, and paged a request for help in 70 ms. It
saves all of its state at each change, so a drain that handed over all 10,000 took nearly two minutes.
Follow-ups that are never closed stay in that state, and slow each save. Each command that sends a
message reads that state to find the message's place in the order, which then took about 6 ms.

A page that comes up while reminders are being started waits for them to start, but not to end. With
3,000 requests for help overdue, a new one was paged within 0.1 s.

While the state can't be saved, a new follow-up's number isn't saved either. If the worker then
crashes, that number may be given to another, so check the name in `status` before closing it.

The worker only knows that the date has gone back if it ran on the later day, or a message was sent on
it. If it was stopped all that time, those who already have a case with the corrected date aren't
called again that day. To make someone due, withdraw them and enroll them again before their hours end.

If a command can't read the saved state, its message is still saved. It follows those that are waiting,
but only the clock places it among those that have been applied.

These bugs are known:
- While the worker is stopped, `status` still counts and lists the confirmations that it last saved as
  "since yesterday", however old they are.
- If no worker runs for several days, an absence that's sent near the end of them may only excuse the
  latest day that was missed. The earlier days then go to staff.
- With hundreds of lines, the calls can use up the limit on open files. A page for help is then late,
  and dialers that can't start count as tries.
- If someone calls in while no worker is running, the log dates their call and their confirmation at
  the restart. Once `status` no longer lists that case, its real day is lost.
- A crash can leave the log without a case's `handed to staff` line, or with a `confirmed` that was
  never saved. `status` is the one to believe.
- Once, a worker that was started straight after `kill -9` refused to run, and said that another was
  using its folder.
