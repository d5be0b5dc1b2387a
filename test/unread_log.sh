#!/bin/sh
# Checks that calls, pages and a drain go on while nobody reads the log, and that it then catches up.
set -eu
. "$(dirname "$0")/helpers.sh"

people=300
patience=30

printf '#!/bin/sh\necho dialing >&2\necho "$3" >> rung\necho human\necho key 1\n' > dialer
printf '#!/bin/sh\necho paging >&2\nprintf "%%s\\n" "$(cat)" >> pages\n' > pager
chmod +x dialer pager
touch rung pages log

# The names are long, so that these people's calls fill a pipe several times over.
enroll() {
  seq $people | sed 's/.*/{"type":"enroll","id":"'$1'&","name":"'$(printf %0900d 0)'","phone":"&",\
"hours":{"from":"09:00","to":"15:00"}}/; s/\n//' | "$PROGRAM" send desk
}

mkfifo pipe
exec 3<> pipe
"$PROGRAM" run desk --dialer ./dialer --pager ./pager --lines 8 2> pipe 3>&- &
worker=$!
reader=
trap 'kill -9 $worker $reader 2> /dev/null || true' EXIT

enroll a
wait_for_count rung $people number
"$PROGRAM" incoming desk --key help --from anonymous
wait_for_count pages 1 'HELP NEEDED: anonymous'

cat pipe >> log &
reader=$!
wait_for_count log $people '^[^ ]* a[0-9]*: confirmed$'
wait_for_count log $people '^dialing$'
wait_for_count log 1 'paged staff: HELP NEEDED'
kill $reader
reader=

# Now there's more than the worker will keep.
echo 'head -c 100000 /dev/zero >&2' >> dialer
enroll b
wait_for_count rung $((people * 2)) number
wait_for_count pages 1 "WORKER: the log isn't being read"
kill -TERM $worker
wait_for_count pages 1 'WORKER: stopping'
wait $worker
