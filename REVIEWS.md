# Reviews

## 2027-01-08, at 761f753

I ran the built program with scripted dialers and pagers. I tried changes during a call, odd names and
caller IDs, country codes, pagers that hang, a dialer that floods its output, a closed log, a damaged
state, a linked or replaced folder, a state from the build before country codes, and 10,000 people.
Twelve random runs of 500 commands, with kills and callers at once, brought no panic, and each
stranger's request for help was paged. I moved the date by changing TZ or a waiting message's time. I
didn't try a hung disk, a real jump of the clock or a night when the clocks change.

Below, a has the number 1 and a contact at 8. Unless it says otherwise, a's hours have begun, and calls
go unanswered.

### Bugs, worst first

**1. A number that the office has just removed can mark someone well.**
- Input: with `--tries 1`, 8 is being rung. a is enrolled again with the contact 9 in place of 8. Two
  seconds later that dialer prints `human` and `key 1`, and exits with 0.
- Right: a stays open, and 9 is rung. NOTES.md says "A contact who has been dropped can't confirm, even
  if they were rung", and "Good news only counts from a number that's now that person's own or a
  contact's."
- Seen: a is `[confirmed]`, 9 is never rung, and staff get no page. The same happens if a's own number
  is corrected from 1 to 2 while 1 is ringing: whoever has the wrong number confirms a, and 2 isn't rung.

**2. Reminders for help give a number and contacts that have been replaced.**
- Input: with `--remind-after 2s`, before a's hours, `incoming --key help --from 1` is paged. a is then
  enrolled again with the number 2 and the contact 9.
- Right: the reminder gives 2 and 9. NOTES.md says "A reminder has the person's latest details."
- Seen: STILL WAITING and `status` both say `may concern A (a), 1` and list the contact 8. The same
  happens to the owner of the phone after `--key help --from 1 --person b`, though that reminder does
  have b's new number.

**3. `status` counts older confirmations as "since yesterday" while the worker is stopped.**
- Input: on January 7, a confirms, b goes to staff, and the worker is stopped. Run `status` on January 9.
  (For those dates I used `TZ=ZZZ24` and then `TZ=ZZZ-24`.)
- Right: `0 confirmed`, with only b's follow-up listed. README.md says that the other cases are "today's
  and yesterday's", and nobody has been called on either day.
- Seen: `Cases since yesterday: 0 with staff, 0 open, 1 confirmed, 0 excused`, and a is listed. So the
  count keeps that day's good news and drops its bad news.

**4. A late absence doesn't excuse a day before the latest of an outage.**
- Input: the worker is killed on January 7, before a's hours of 20:00 to 21:00. On January 9 at 15:00,
  the office sends `away` for January 7 to 9, and the worker is then started.
- Right: both days are excused. NOTES.md says that "an absence for that day that came in the meantime,
  however late, confirms or excuses it", and that messages count as of when they were sent.
- Seen: January 8 is excused, but staff get UNRESOLVED for January 7, with a follow-up to close. In a
  similar run, an unrelated request that was sent on the missed day was enough to have it excused.

**5. With hundreds of lines, calls can keep help from being paged.** SPEC.md has "a few lines", so this
is unlikely, but the option is accepted with no warning.
- Input: `--lines 500` with a limit of 1,024 open files, and 500 people whose calls last 20 seconds.
  Five seconds in, someone calls in to ask for help.
- Right: a page at once, "however busy the lines are" (rule 2), or a refusal to start.
- Seen: the pager couldn't start ("too many files are open"), and the page took 25 seconds. Over 300
  dialers failed too, and each counted as a try.

Seen once, and not again in 300 tries: a worker that was started straight after `kill -9`, on a busy
machine, exited with "another worker is using desk".

### For the owner to decide

I saw each of these. They follow the rules as they're written, but could hurt someone.

1. **Should a contact's request for help name everyone whom they may mean?** b is enrolled, and is also
   a's contact. b is rung about a, and calls back for help with no id. The page names only b. Likewise a
   contact of a and d, who has only been rung about a, gets a page that names only a.
2. **Should a number be tried again once it can be reached?** a's number was corrected after the last
   try, and the new one was never rung. Calls whose dialer failed for want of a country code weren't made
   again once it was added. Both pages said "everyone was tried".
3. **Should `run` refuse a pager that doesn't exist?** It starts, and `incoming --key help` exits with 0,
   so the caller isn't put through to a person. Only the log says that no page can go.
4. **Should someone who has withdrawn still be known by their phone?** With a's follow-up still waiting,
   a's good news with no id was only logged, and a's request for help was paged with no name.
5. **Should a close cover a request that its sender couldn't have seen?** While no worker runs, a asks
   for help, and staff then close a's older follow-up. The page goes once, and is never reminded.
6. **Should more spellings match?** With code 1, help from `15550151` or `+1 555 0151` doesn't name the
   person at 5550151. A number enrolled as `0044…` is dialed as `+1044…`.
7. **Should corrected hours and routines apply that day?** Someone enrolled at 15:00 with the hours 07:00
   to 08:00, and corrected at once to 15:00 to 20:00, gets no case that day. A routine that's added
   during a case doesn't stop its retries.
8. **Should a restart go on with drained searches?** After a drain and an immediate start, staff have
   the open cases, and their retries and contacts are never rung.
9. **Is one page enough for a message that can't be read?** It may be a request for help, but has the
   topic `worker` and no reminders. And an unreadable withdrawal that was mended later undid a newer
   enrollment, with no page.
10. **Is a reused number acceptable after a failed save and a crash?** #2 was paged for one request for
    help, and after the restart for another. A close of #2 would end the wrong one.
