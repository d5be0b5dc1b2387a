#!/bin/sh
# Takes the date back a day between two runs, for 2,000 people. Each is then rung once more, at the
# last of the numbers that were sent for them while no worker ran.
set -eu
. "$(dirname "$0")/helpers.sh"

people=2000

# In the first of these zones it's about noon, and in the second about 01:00 on the next day.
noon=$TZ
next_day=ZZZ$((hours_behind_utc - 13))

has_confirmed() { TZ=$noon "$PROGRAM" status desk | grep -q " 0 open, $1 confirmed"; }
has_read_inbox() { [ -z "$(ls desk/inbox)" ]; }

start_worker() {
  TZ=$1 "$PROGRAM" run desk --dialer ./dialer --pager true --lines 8 2>> log &
  worker=$!
}

kill_worker() {
  kill -9 $worker
  wait $worker || true
}

# Enrolls everyone, with numbers that begin with $1.
enroll() {
  seq $people | sed 's/.*/{"type":"enroll","id":"p&","name":"P","phone":"'"$1"'&",\
"hours":{"from":"09:00","to":"15:00"}}/; s/\n//' | "$PROGRAM" send desk 2> /dev/null
}

printf '#!/bin/sh\necho "${3#--number=}" >> rung\necho human\necho key 1\n' > dialer
chmod +x dialer
trap 'kill -9 $worker 2> /dev/null || true' EXIT

enroll 555
start_worker $noon
wait_until has_confirmed $people
kill_worker

enroll 555
start_worker $next_day
wait_until has_read_inbox
kill_worker

# The first of these gets the name that a clock years ahead would have given it.
enroll 666
mv desk/inbox/*.json desk/inbox/8007000000000000-0.json
enroll 777

: > rung
start_worker $noon
wait_until has_confirmed $((2 * people))
kill_worker
seq $people | sed 's/^/777/' > everyone
sort -n rung | diff - everyone
