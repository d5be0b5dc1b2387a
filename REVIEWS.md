# Reviews

## 2027-01-08, at 761f753

I ran the built program with scripted dialers and pagers. I tried changes during a call, odd names and
caller IDs, country codes, pagers that hang, a dialer that floods its output, a closed log, a damaged
state, a linked or replaced folder, a state from the build before country codes, and 10,000 people.
Twelve random runs of 500 commands, with kills and callers at once, brought no panic, and each
stranger's request for help was paged. I moved the date by changing TZ or a waiting message's time. I
didn't try a hung disk, a real jump of the clock or a night when the clocks change.

Below, a has the number 1 and a contact at 8. Unless it says otherwise, a's hours have begun, and calls
go unanswered.

### Bugs, worst first

**1. A number that the office has just removed can mark someone well.**
- Input: with `--tries 1`, 8 is being rung. a is enrolled again with the contact 9 in place of 8. Two
  seconds later that dialer prints `human` and `key 1`, and exits with 0.
- Right: a stays open, and 9 is rung. NOTES.md says "A contact who has been dropped can't confirm, even
  if they were rung", and "Good news only counts from a number that's now that person's own or a
  contact's."
- Seen: a is `[confirmed]`, 9 is never rung, and staff get no page. The same happens if a's own number
  is corrected from 1 to 2 while 1 is ringing: whoever has the wrong number confirms a, and 2 isn't rung.

**2. Reminders for help give a number and contacts that have been replaced.**
- Input: with `--remind-after 2s`, before a's hours, `incoming --key help --from 1` is paged. a is then
  enrolled again with the number 2 and the contact 9.
- Right: the reminder gives 2 and 9. NOTES.md says "A reminder has the person's latest details."
- Seen: STILL WAITING and `status` both say `may concern A (a), 1` and list the contact 8. The same
  happens to the owner of the phone after `--key help --from 1 --person b`, though that reminder does
  have b's new number.

**3. `status` counts older confirmations as "since yesterday" while the worker is stopped.**
- Input: on January 7, a confirms, b goes to staff, and the worker is stopped. Run `status` on January 9.
  (For those dates I used `TZ=ZZZ24` and then `TZ=ZZZ-24`.)
- Right: `0 confirmed`, with only b's follow-up listed. README.md says that the other cases are "today's
  and yesterday's", and nobody has been called on either day.
- Seen: `Cases since yesterday: 0 with staff, 0 open, 1 confirmed, 0 excused`, and a is listed. So the
  count keeps that day's good news and drops its bad news.

**4. A late absence doesn't excuse a day before the latest of an outage.**
- Input: the worker is killed on January 7, before a's hours of 20:00 to 21:00. On January 9 at 15:00,
  the office sends `away` for January 7 to 9, and the worker is then started.
- Right: both days are excused. NOTES.md says that "an absence for that day that came in the meantime,
  however late, confirms or excuses it", and that messages count as of when they were sent.
- Seen: January 8 is excused, but staff get UNRESOLVED for January 7, with a follow-up to close. In a
  similar run, an unrelated request that was sent on the missed day was enough to have it excused.

**5. With hundreds of lines, calls can keep help from being paged.** SPEC.md has "a few lines", so this
is unlikely, but the option is accepted with no warning.
- Input: `--lines 500` with a limit of 1,024 open files, and 500 people whose calls last 20 seconds.
  Five seconds in, someone calls in to ask for help.
- Right: a page at once, "however busy the lines are" (rule 2), or a refusal to start.
- Seen: the pager couldn't start ("too many files are open"), and the page took 25 seconds. Over 300
  dialers failed too, and each counted as a try.

Seen once, and not again in 300 tries: a worker that was started straight after `kill -9`, on a busy
machine, exited with "another worker is using desk".

### For the owner to decide

I saw each of these. They follow the rules as they're written, but could hurt someone.

1. **Should a contact's request for help name everyone whom they may mean?** b is enrolled, and is also
   a's contact. b is rung about a, and calls back for help with no id. The page names only b. Likewise a
   contact of a and d, who has only been rung about a, gets a page that names only a.
2. **Should a number be tried again once it can be reached?** a's number was corrected after the last
   try, and the new one was never rung. Calls whose dialer failed for want of a country code weren't made
   again once it was added. Both pages said "everyone was tried".
3. **Should `run` refuse a pager that doesn't exist?** It starts, and `incoming --key help` exits with 0,
   so the caller isn't put through to a person. Only the log says that no page can go.
4. **Should someone who has withdrawn still be known by their phone?** With a's follow-up still waiting,
   a's good news with no id was only logged, and a's request for help was paged with no name.
5. **Should a close cover a request that its sender couldn't have seen?** While no worker runs, a asks
   for help, and staff then close a's older follow-up. The page goes once, and is never reminded.
6. **Should more spellings match?** With code 1, help from `15550151` or `+1 555 0151` doesn't name the
   person at 5550151. A number enrolled as `0044…` is dialed as `+1044…`.
7. **Should corrected hours and routines apply that day?** Someone enrolled at 15:00 with the hours 07:00
   to 08:00, and corrected at once to 15:00 to 20:00, gets no case that day. A routine that's added
   during a case doesn't stop its retries.
8. **Should a restart go on with drained searches?** After a drain and an immediate start, staff have
   the open cases, and their retries and contacts are never rung.
9. **Is one page enough for a message that can't be read?** It may be a request for help, but has the
   topic `worker` and no reminders. And an unreadable withdrawal that was mended later undid a newer
   enrollment, with no page.
10. **Is a reused number acceptable after a failed save and a crash?** #2 was paged for one request for
    help, and after the restart for another. A close of #2 would end the wrong one.

## 2027-01-08, at 226c307

The code is the same as in the review above, so I looked where that didn't, and haven't repeated its
findings. I moved the built program's own clock while it ran, by hours, days and decades, and through
both of New York's clock changes. I also tried a slow disk, a paused worker, signals to all of its
processes, 80 kills among 1,500 people, output split in odd places, odd JSON and arguments, huge times
in options, and 10,000 people enrolled again, both in one file and one at a time. Nothing panicked, each
case with staff was paged, and the clock changes followed NOTES.md. I didn't try a full disk or a power cut.

Below, a has the number 1, a contact at 8, and the hours 09:00 to 10:00. Unless it says otherwise, calls
go unanswered.

### Bugs, worst first

**1. When a clock that's one day fast is put right, people go a day with no call, and nobody is told.**
- Input: the clock is a day fast, and a confirms on what it calls February 2. The next morning, it's set
  from February 3 at 08:00 back to February 2 at 08:00.
- Right: a is called at 09:00. NOTES.md says that if the clock is set back to an earlier day, "calls
  resume that day".
- Seen: no call and no page by noon. `status` shows a as confirmed that day at 09:00, even at 08:00, and
  a drain doesn't list a as still to be called. Someone whose hours had already begun on February 3 was
  called again, and setting the clock back by two days worked too.
- Without moving the clock: with `TZ=ZZZ-24`, enroll a just before their hours and run the worker for a
  second. Kill it, and start it with `TZ=UTC`. The hours begin, and a gets no case.

**2. If the clock is set back while no worker runs, an earlier message can undo a later one.**
- Input: with `--tries 1`, a is with staff as #1, and the worker is killed. At 09:30, staff close #1. The
  clock is set back to 09:25, and a calls in for help. The worker is started at 09:35.
- Right: #1 is waiting, and is reminded. Rule 10 wants a close "after my latest request".
- Seen: the page for help goes once, but #1 is `[closed]`, and no reminder comes.
- With a's good news in place of the close, FOUND WELL is paged along with HELP NEEDED, and the history
  shows the good news as the later call. Rule 9 rules that out.
- Before a's hours, with a withdrawal before the change and a new enrollment after it, a ends up off the
  list. There's no call, no page and no line in the log.

**3. A withdrawal brings back an old number in reminders.**
- Input: a asks for help on February 1, and nobody closes that. On February 3, a is enrolled again with
  the number 2 and the contact 9, and is then withdrawn.
- Right: reminders go on giving 2 and 9. NOTES.md says "A reminder has the person's latest details."
- Seen: the reminder before the withdrawal gives 2 and 9. The next gives 1 and 8, and so does the
  follow-up in `status`. Unlike the first review's bug 2, this is the case's own person.

**4. After an outage, the log puts confirmations on the wrong day, and the right day is lost.**
- Input: the worker is killed on February 1 at 08:00. a calls in well at 09:30 on February 1 and 2. The
  worker is started on February 5 at 08:00.
- Right: a record that a was well on February 1 and 2. NOTES.md says that such calls "count as of when
  they were sent", and that the log is "the only record of cases from before yesterday".
- Seen: the log has `a: 1 called in to say that all is well` and `a: confirmed` twice, dated February 5,
  with no other date. `status` never lists those cases. So the record says that a was heard from this
  morning, when it was three days ago.

**5. After the clock is set back, good news that follows a request for help isn't paged.**
- Input: with the worker running, a calls in for help at 09:30, and that's paged. The clock is set back
  to 09:20, and a calls in well.
- Right: FOUND WELL, as there is if the clock is left alone. NOTES.md says that a call "that began later
  is paged as usual".
- Seen: no page. The call is only put in the history and the log.

**6. A crash can leave an outcome out of the log, or leave a false one in it.**
- Input: 1,500 people with `--tries 1 --lines 4`, of whom half press 1. The worker is killed 80 times,
  about 0.1 s after each start, and then left to finish.
- Right: the log agrees with `status`. README.md says that it "logs each event", and it's the lasting record.
- Seen: 12 cases went to staff with no `handed to staff` line, so the log doesn't say why. For 8
  people it says `confirmed`, though `status` has them with staff. Where I looked, it goes on to list
  the same call again as `cut off by a crash`.

### For the owner to decide

I saw each of these. They follow the rules as they're written, but could hurt someone.

1. **Should a pager be allowed to finish in the background?** One that leaves the sending to a
   background process, even under `nohup` and `setsid`, has that process killed when it exits with 0. The
   log said `paged staff: HELP NEEDED`, and nothing arrived. Some mail commands work that way, and
   README.md doesn't warn of it.
2. **Should today's cases be paged before an outage's?** After two missed days for 200 people, with a
   pager that takes a second, the page for someone who didn't answer today waited 101 s behind 400 older
   ones. Each of those also has to be closed by a command of its own.
3. **Should `send` refuse an id that's used for two people?** A file that enrolled Ann and Bob under one id
   was accepted without a word, and Ann was never called. And when Ann withdrew and Bob was given her id,
   the reminder of her request for help had his name, number and contacts.
4. **Should `incoming` exit with 0 if the worker is stuck?** With the worker paused, as by Ctrl-Z, a request
   for help exited with 0, `status` said "running", and no page went. With each of the worker's disk syncs
   taking 10 s, a page for help took 38 s.
5. **Should a follow-up show what has been learned since?** a went to staff on February 1, and both pressed 1
   and called in well on February 2. The reminder still said "no good news". An absence that the office
   sent for the day of a case with staff showed in neither its reminder nor its history.
6. **Should good news end both of someone's open searches?** With the hours 00:00 to 23:59, yesterday's
   search was still going when a called in well after midnight. That confirmed only the new day. Both
   of a's contacts were then rung, and staff got UNRESOLVED with no mention of the call.
7. **Should an empty `--person` count as no id?** A phone system may well pass `--person "$ID"` every time.
   With `--person ""`, good news from a's own phone exited with 0 and confirmed nobody.
8. **Should retries start afresh when the clock is set back within a day?** With hours until 12:00, a was
   tried at 11:30, and the clock was set back to 09:30. The next try was at 11:40, over two hours later.
9. **Should a clock that's decades behind be believed?** The worker started in 1970, and the clock was
   then put right. a, who had confirmed that morning, was rung again, and went to staff as having had
   no calls from 1970 until yesterday.
10. **Should routines hold when someone is rung as a contact?** b is enrolled, and is also a's contact. b
    was rung about a during b's own routine, though rule 6 says "I'm not phoned" then.
11. **Should a dialer be told to hang up when the worker crashes?** It was killed with no SIGTERM. One that
    controls a separate phone system could leave its call up, on a line that the next worker uses.
