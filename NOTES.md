# Notes

## Open questions
SPEC.md is a brief, so these were decided here, each toward a needless call rather than a missed one.

- **May a contact confirm that someone is well?** Yes, by pressing 1. The history says who did.
- **Does calling in before the day's hours count for that day?** No. An incoming call only ends a
  search that had begun, so the person is still phoned.
- **How little time has a case left?** The time until it has to go to staff, which is the end of the
  preferred hours plus the search time. The kind of call makes no difference.
- **What happens to open cases at a drain?** They go to staff at once, since the worker can't know
  that it will be started again. After a crash they're resumed.
- **How are the phone lines and the staff reached?** Through two programs that the operator names.

## Rules that must always hold
1. Nobody is marked well unless a person pressed the key. An answering machine never counts.
2. If I ask for help, staff are told at once, however busy the lines are.
3. On each day that I'm due, I end up confirmed, excused or handed to staff with my history, even if
   the worker drains or crashes in the middle.
4. A line carries one call at a time, and no number is rung on two lines at once.
5. A free line goes to the case that has the least time left.
6. I'm not phoned before my hours or during my routines, and I'm tried before my contacts, who are
   called in my order.
