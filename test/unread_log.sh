#!/bin/sh
# Checks that calls, pages and a drain go on while nobody reads the log, and that it then catches up.
set -eu

people=300

# A time zone in which it's about noon, so that the test never runs past midnight.
TZ=ZZZ$(($(date -u +%-H) - 12))
export TZ

wait_for() {
  for _ in $(seq 300); do
    if [ "$(grep -c -- "$3" "$1")" -eq "$2" ]; then return; fi
    sleep 0.1
  done
  echo "expected $2 of '$3' in $1, but got $(grep -c -- "$3" "$1")"
  exit 1
}

printf '#!/bin/sh\necho dialing >&2\necho "$3" >> rung\necho human\necho key 1\n' > dialer
printf '#!/bin/sh\necho paging >&2\nprintf "%%s\\n" "$(cat)" >> pages\n' > pager
chmod +x dialer pager
touch rung pages log

# The names are long, so that these people's calls fill a pipe several times over.
enroll() {
  seq $people | sed 's/.*/{"type":"enroll","id":"'$1'&","name":"'$(printf %0900d 0)'","phone":"&",\
"hours":{"from":"09:00","to":"15:00"}}/; s/\n//' | "$PROGRAM" send desk
}

mkfifo pipe
exec 3<> pipe
"$PROGRAM" run desk --dialer ./dialer --pager ./pager --lines 8 2> pipe 3>&- &
worker=$!
reader=
trap 'kill -9 $worker $reader 2> /dev/null || true' EXIT

enroll a
wait_for rung $people number
"$PROGRAM" incoming desk --key help --from anonymous
wait_for pages 1 'HELP NEEDED: anonymous'

cat pipe >> log &
reader=$!
wait_for log $people '^[^ ]* a[0-9]*: confirmed$'
wait_for log $people '^dialing$'
wait_for log 1 'paged staff: HELP NEEDED'
kill $reader
reader=

# Now there's more than the worker will keep.
echo 'head -c 100000 /dev/zero >&2' >> dialer
enroll b
wait_for rung $((people * 2)) number
wait_for pages 1 "WORKER: the log isn't being read"
kill -TERM $worker
wait_for pages 1 'WORKER: stopping'
wait $worker
