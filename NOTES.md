# Notes

## Open questions
1. When the clock goes back to a day on which someone's hours have ended, should they ever be due on
   it? As before, they are if a later day's hours had begun, so they're called late or go to staff.
2. Should a start at an earlier time of the same date make everyone due again? It doesn't, since that's
   also how a small correction looks. So a clock that was a day fast goes unnoticed if no worker ran,
   and no message was sent, on its last day.

## Rules that must always hold
1. Nobody is marked well unless a person pressed the key. An answering machine never counts, and nor
   does a call that was cut short. Only a number that's now mine or a contact's can mark me well,
   whichever of us rang.
2. If I ask for help, staff are told at once, however busy the lines are, and whether or not anyone
   reads what the worker or the pager prints. A hung disk is an exception (below).
3. On each day that I'm due, I end up confirmed, excused or handed to staff with my history, even if
   the worker drains or crashes in the middle.
4. A line carries one call at a time, and no number is rung on two lines at once.
5. A free line goes to the case that has the least time left.
6. I'm not phoned before my hours or during my routines, and I'm tried before my contacts, who are
   called in my order.
7. Until the worker drains, no line stands idle while a call is due that could be made on it, however
   closely calls come due together. The call starts within a second.
8. I get every retry that fits my hours and routines and has a free line, and none comes early.
9. Once a page for help names me, staff never get older good news about me.
10. Once I'm handed to staff or ask for help, I stay on their list, and a running worker keeps
    reminding them, until one of them closes it by name after my latest request. No crash, drain or new
    day loses that.
11. No reminder ever delays another kind of page, even if the pager hangs on every reminder.
12. With `--country-code`, a call from my own phone is known to be mine, whether or not its number was
    enrolled or arrives with the country code.
13. Without `--country-code`, numbers are dialed and compared just as they're spelled.
14. If the clock goes back, calls resume that day, and no earlier close ends my request for help.
15. Each reminder has my latest details.

## Other rules
- A contact may confirm that someone is well, by pressing 1. The history says who did.
- An incoming call only ends a search that had begun, so someone who calls in before the day's hours
  is still phoned.
- A case's time left runs until it has to go to staff, which is the end of the preferred hours plus
  the search time. The kind of call makes no difference.
- At a drain, open cases go to staff at once, since the worker can't know that it will be started
  again. After a crash they're resumed.
- The phone lines and the staff are reached through two programs that the operator names.
- Someone who enrolls after their hours is first called the next day.
- Someone who withdraws and enrolls again within their hours gets a second case that day.
- So does someone whose latest case today was excused by an absence, if that's taken back before their
  hours end. Those are the hours in the enrollment that takes it back. The first case stays excused.
  After their hours, or if that case is confirmed or with staff, no case is added.
- A time that the clocks show twice is taken the first time, and one that they skip moves on with them.
  But a routine whose start is skipped begins when they jump.
- Hours and routines can't cross midnight, and routines that leave no time on some weekday are refused.
- New numbers, contacts and absences apply to an open case. New hours and routines start with the next.
- Someone whose hours are moved to a time that has passed, before that day's case, is called at once.
- Numbers with the same full form are one number in every rule. So they're never rung on two lines at
  once, a contact who's listed both ways is called once, and two people enrolled both ways share a phone.
- A call that's already in a history is compared under the running worker's country code, so adding
  the code doesn't ring a contact again.
- An incoming call is matched once, by the worker that reads it. Changing the country code later
  doesn't change whom it confirmed, whom its page names, or whose phone it's said to come from.
- An empty caller ID isn't all digits, so it matches nobody.
- A request about an id that isn't enrolled is logged and ignored.
- A first call that couldn't be made in the hours is made late, up to the deadline.
- A retry that hasn't started when the hours end, or when a routine begins that outlasts them, is
  dropped, and the first contact is due at once.
- A 1 only counts if the dialer exits with 0 by itself. A call that fails, is hung up or is cut off by
  a crash confirms nobody and pages no `found_well`. It's a try, and the history says why its 1 doesn't
  count. A 9 on it still counts at once.
- The same goes for a 1 at a number that's no longer the person's or a contact's when the worker sees
  the call end. Messages that are waiting then are applied first.
- A call that a crash cut off counts as ending at the restart, or when it would have been hung up at
  the latest, if sooner.
- Of cases with the same deadline, the older goes first.
- A call in progress is hung up when its case is confirmed or excused, unless a person has answered.
- A 9 counts even from an answering machine, and even after a confirmation.
- A confirmation of a case that staff already have leaves it with them, and pages them `found_well`.
- A request for help holds back good news for everyone whom its page names, on all of their cases. It
  drops an unsent `found_well`, and stops a pager that's sending one. A call that began before it
  still confirms an open case, but pages nothing. One that began later is paged as usual.
- A request for help that's read late drops any unsent good news of the case that it goes on. Another
  case keeps its own, if a caller gave it after the request was made.
- A caller is matched by the id that they gave, or else by their own number, or else as a contact whom
  someone's latest search has rung, however it ended. If that doesn't give exactly one person, it
  confirms nobody.
- Good news only counts from a number that's now that person's own or a contact's. With an id, that
  contact needn't have been rung. From any other number, or none, it's only logged. Someone who has
  withdrawn keeps their last numbers for this. Anyone may ask for help for anyone.
- A contact who has been dropped can't confirm, even if they were rung.
- If a request for help gives an id, its page also names everyone else who was then enrolled at the
  calling number, with their contacts, and says that the call came from their phone. Their searches go
  on. If more requests come for the same case before it's paged, those pages name them too.
- Messages that wait for a worker count in the order in which they were sent, whatever the clock said.
  Whose hours had begun, and which case a call is about, go by the clock's time when each was sent, or
  when it's read if that's earlier. Histories are dated and sorted by those times.
- A message is *read late* if one that was sent after it, or a 9, was applied first. It's then placed
  by the clock's times. If the clock has been set back since or just before, they aren't believed: a
  request for help counts as the latest, and good news, a take or a close as older than any request
  that its sender couldn't see.
- A case whose deadline passed while no worker ran goes to staff with no call, even if the person has
  since withdrawn. But a call-in or an absence for that day that came in the meantime, however late,
  confirms or excuses it.
- Someone's earlier missed days share one case. Each message during an outage opens the cases that
  were due by then, so it may split those days, and staff get a page for each part.
- Days that the clock jumps over count as missed, as if no worker had run.
- The worker notices within a second that the clock was set forward to a call or back to an earlier
  day, and within a minute that it was set back within a day.
- If the clock goes back to an earlier day, during a run or between two, the open cases of later days
  go to staff. Everyone whose hours haven't ended on that day is due once more, even if they already
  have a case with that date. Absences apply as usual, and so does the next day's call. A change of
  time zone that takes the date back counts too, and so do the dates of messages that were waiting.
  Someone whose case for that day is still waiting for its first call gets no second one.
- Someone whose hours have ended on that day is only due on it if a later day's had begun. They're
  then called late, or go to staff.
- Up to 16 pages for help are sent at once, and beside them up to 16 `found_well` and 4 of other kinds.
  A case's second request for help is paged once its first has got through.
- A `found_well` page waits until its case's `help` and `unresolved` pages have got through, and then
  goes at once. It never waits for a reminder, and no other kind of page waits for it. Meanwhile it
  counts among the pages not yet sent.
- A drain pages staff that calls are stopping, and lists who was still to be called that day.
- A call that's in progress at a drain gets the whole `--drain-time`, even past its `--call-time`.
- A drain gives up after a minute in which no page gets through. It prints the pages that are left,
  and exits with 1. The next run sends them.
- If the disk fails or a message can't be read, staff are paged once, and the worker carries on.
- While the disk hangs, everything waits for the save, including a page for help.
- Later requests don't wait for a message that can't be read. If it becomes readable, it's applied
  after them, so an old withdrawal can undo a newer enrollment.
- The worker won't start on a saved state that it can't read.
- The log has names and numbers, and is the only record of cases from before yesterday, once `status`
  no longer lists them. It includes the dialer's standard error, and all that the pager prints.
- If nobody reads the log, up to 16 MB waits in memory. Beyond that it's lost, and staff are paged. An
  exit waits 5 seconds for the reader.

### Follow-ups
- Follow-ups are numbered together with the other cases and pages, so their numbers have gaps.
- A page has its number even while the state can't be saved, with the limit that README.md gives.
- Good news, an absence, a withdrawal or the next day's case neither closes a follow-up nor stops its
  reminders. A close changes no outcome, and neither it nor a take withdraws any page but a reminder.
- A new request for help on its case makes a follow-up waiting again, under the same number. A take or
  close that was sent before that request only goes in the history.
- Pressing 9 again on the same call isn't a new request.
- A call is never matched to a case that's only kept for its follow-up. A request for help after a
  case's own day is a new follow-up.
- `status` shows what the worker last saved, so a take or a close appears once a worker has read it.
  Until then another is accepted. Both go in the history, and a take doesn't undo a close.
- The wait for a reminder starts again at each request, once a page gets through. Until then the page
  itself is retried, and there's only a reminder if a take runs out.
- Up to 32 reminders for help are sent at once, the longest overdue first, and the shared one beside
  them. They don't count among the pages not yet sent.
- A reminder for help that's being sent is stopped by a take, a close or a new request. The shared one
  is only stopped if nobody's left overdue, or if a request for help overtakes good news in it.
- The shared reminder says "no good news" once a later page for help names the person.
- Each page, reminder and follow-up in `status` gives the latest name, number and contacts of everyone
  whom it names. After a withdrawal, those are the last that were enrolled. Whom it names, and whose
  phone a call came from, don't change. Histories keep the numbers that were used.
- A history in a reminder still has any older good news, dated.
- If the clock is set back, the waits for reminders start again. A take or a close still covers each
  request that `status` showed when it was sent.
- Cases that were with staff before the upgrade start as waiting, timed from their latest page. Their
  reminders can't name the others on a page for help that had already been sent.
- Someone who withdrew before their last details were kept is shown as on their latest case, or if
  that has been forgotten, as when the follow-up named them.
