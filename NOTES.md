# Notes

There are no open questions about the spec. README.md explains the terms that are used here.

## Rules that must always hold
1. Nobody is marked well unless a person pressed the key. An answering machine never counts, and nor
   does a call that was cut short. Only a number that's now mine or a contact's can mark me well,
   whichever of us rang.
2. If I ask for help, staff are told at once, however busy the lines are, and whether or not anyone
   reads what the worker or the pager prints. A hung disk is the exception that README.md gives.
3. On each day that I'm due, I end up confirmed, excused or handed to staff with my history, even if
   the worker drains or crashes in the middle.
4. A line carries one call at a time, and no number is rung on two lines at once.
5. A free line goes to the case that has the least time left.
6. I'm not phoned before my hours or during my routines, and I'm tried before my contacts, who are
   called in my order.
7. Until the worker drains, no line stands idle while a call is due that could be made on it, however
   closely calls come due together. The call starts within a second.
8. I get every retry that fits my hours and routines and has a free line, and none comes early.
9. Once a page for help names me, staff never get older good news about me.
10. Once I'm handed to staff or ask for help, I stay on their list, and a running worker keeps
    reminding them, until one of them closes it by name after my latest request. No crash, drain, new
    day or change of the clock loses that.
11. No reminder ever delays another kind of page, even if the pager hangs on every reminder.
12. With `--country-code`, a call from my own phone is known to be mine, whether or not its number was
    enrolled or arrives with the country code.
13. If the clock goes back, calls resume that day.
14. Each reminder has my latest details.

## Other rules

### Who is due
- Someone who enrolls after their hours is first called the next day.
- Someone gets a second case in a day if, before their hours end, they withdraw and enroll again, or
  an enrollment takes back the absence that excused that day's latest case. The hours in the new
  enrollment decide, and the first case keeps its outcome.
- New numbers, contacts and absences apply to an open case. New hours and routines start with the
  next. If the hours move to a time that has passed, before that day's case, it's called at once.
- Hours and routines can't cross midnight, and routines that leave no time on some weekday are refused.
- A request about an id that isn't enrolled is logged and ignored.
- A case whose deadline passed while no worker ran goes to staff with no call, even if the person has
  since withdrawn. A call-in or an absence for that day that came in the meantime, however late,
  confirms or excuses it instead, within the limit that README.md gives.
- Someone's earlier missed days share one case. Each message during an outage opens the cases that
  were due by then, so it may split those days, and staff get a page for each part.

### Calling
- A case's time left runs until its deadline, whatever kind of call is next. The older case wins a tie.
- A first call that couldn't be made in the hours is made late, up to the deadline. A retry that hasn't
  started when the hours end, or when a routine begins that outlasts them, is dropped, and the first
  contact is due at once.
- A call in progress is hung up when its case is confirmed or excused, unless a person has answered.
- A call that a crash cut off counts as ending at the restart, or when it would have been hung up at
  the latest, if sooner.
- Numbers with the same full form are one number in every rule, including those already in a history.
  So a contact who's listed both ways is called once, and two people enrolled both ways share a phone.

### Keys and callers
- **Which 1 counts** (rule 1). On a call that the worker made, the numbers are those that are enrolled
  when it sees the call end, once it has applied the waiting messages. A 1 that doesn't count is only a
  try: it pages nothing, and the history says why. On an incoming call, a 1 only counts if the search
  had begun, so someone who calls in before their hours is still phoned. A contact who gives an id
  needn't have been rung, and someone who has withdrawn keeps their last numbers. An incoming 1 that
  doesn't count is only logged.
- A 9 counts at once, even from an answering machine, after a confirmation, or on a call whose 1
  wouldn't count. Pressing it again on the same call isn't a new request. Anyone may call in to ask for
  help for anyone.
- A caller is matched by the id that they gave, or else by their own number, or else as a contact whom
  someone's latest search has rung, however it ended. If that doesn't give exactly one person, the call
  fits no case. An empty caller ID matches nobody.
- A call is matched once, by the worker that reads it. A later country code doesn't change whom it
  confirmed, whom its page names, or whose phone it's said to come from.
- A call is never matched to a case that's only kept for its follow-up. A request for help after a
  closed case's own day is a new follow-up.
- If a request for help gives an id, its page also names everyone else who was then enrolled at the
  calling number, with their contacts, and says that the call came from their phone. Their own
  searches go on. If more requests come for the same case before it's paged, those pages name them too.
- **Good news after help** (rule 9). A request for help holds back good news for everyone whom its page
  names, on all of their cases. It drops an unsent `found_well`, and stops a pager that's sending one or
  a shared reminder that mentions one. That reminder then says "no good news", though a history still
  has the older news, dated. A call that began before the request confirms an open case, but pages
  nothing. A request that's read late always drops the unsent good news of the case that it goes on,
  but another case keeps any that a caller gave after the request was made.

### Messages and the clock
- Messages count in the order in which they were sent, whatever the clock said. Whose hours had begun,
  and which case a call is about, go by the clock's time when each was sent, or when it's read if
  that's earlier. Histories are dated and sorted by those times.
- A message is *read late* if one that was sent after it, or a 9, was applied first. It's then placed by
  the clock's times. If the clock has been set back since or just before, they aren't believed: a
  request for help counts as the latest, and good news, a take or a close as older than any request
  that its sender couldn't see.
- Later messages don't wait for one that can't be read. If it becomes readable, it's applied after
  them, so an old withdrawal can undo a newer enrollment.
- A time that the clocks show twice is taken the first time, and one that they skip moves on with them.
  But a routine whose start is skipped begins when they jump.
- Days that the clock jumps over count as missed, as if no worker had run. The worker notices within a
  second that the clock was set forward to a call.
- **A clock that goes back** (rule 13). Within one date, it makes nobody due again, even between two
  runs, and the worker notices within a minute. An earlier date is noticed within a second. That may
  come during a run or between two, from a change of time zone, or from the dates of waiting messages.
  The open cases of later days then go to staff. Everyone whose hours haven't ended is due once more,
  even if they have a case with that date, unless it's still waiting for its first call. Someone whose
  hours have ended is only due if a later day's had begun, and is then called late or goes to staff.
  However far it goes back, no wait for a reminder or a visit has more than its full time left.

### Pages
- Up to 16 pages for help are sent at once, and beside them 16 `found_well`, 4 of other kinds, 32
  reminders for help and the shared reminder. The longest overdue reminder goes first.
- A case's second request for help is paged once its first has got through.
- A `found_well` page that's waiting for its case's other pages counts among the pages not yet sent,
  and goes as soon as they have got through. Reminders don't count among them.
- A drain pages staff that calls are stopping, and lists who was still to be called that day. A call
  that's in progress gets the whole `--drain-time`, even past its `--call-time`.
- A drain gives up after a minute in which no page gets through. It prints the pages that are left,
  and exits with 1. The next run sends them.
- Each page, reminder and follow-up in `status` gives the latest name, number and contacts of everyone
  whom it names. After a withdrawal, those are the last that were enrolled. Histories keep the numbers
  that were used.

### Follow-ups
- Follow-ups are numbered together with the other cases and pages, so their numbers have gaps.
- A close changes no outcome, and neither it nor a take withdraws any page but a reminder.
- A take or a close covers each request that `status` showed when it was sent. One that was sent before
  the latest request only goes in the history.
- `status` shows what the worker last saved, so a take or a close appears once a worker has read it.
  Until then another is accepted. Both go in the history, and a take doesn't undo a close.
- The wait for a reminder starts again at each request, once a page gets through. Until then the page
  itself is retried, and there's only a reminder if a take runs out.
- A reminder for help that's being sent is stopped by a take, a close or a new request. Those only stop
  the shared one if they leave nobody overdue.

### The disk and the log
- If the disk fails or a message can't be read, staff are paged once, and the worker carries on.
- The worker won't start on a saved state that it can't read.
- In a state that was saved without follow-ups, the cases that staff have start as waiting, timed from
  their latest page. Their reminders can't name the others on a page for help that was already sent.
- In a state that was saved without the last details of those who had withdrawn, they're shown as on
  their latest case, or if that has been forgotten, as when the follow-up named them.
- The log has names and numbers, and is the only record of the cases that `status` no longer lists. It
  includes the dialer's standard error.
- If nobody reads the log, up to 16 MB waits in memory. Beyond that it's lost, and staff are paged. An
  exit waits 5 seconds for the reader.
