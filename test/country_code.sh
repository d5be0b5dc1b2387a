#!/bin/sh
# Enrolls 3,000 local numbers, with a phone system that only dials and reports full ones.
set -eu
. "$(dirname "$0")/helpers.sh"

people=3000

printf '#!/bin/sh\necho "$3" >> dialed\nexec sleep 100\n' > dialer
printf '#!/bin/sh\nprintf "%%s\\n" "$(cat)" >> pages\n' > pager
chmod +x dialer pager
touch dialed pages log

seq $people | sed 's/.*/{"type":"enroll","id":"p&","name":"P","phone":"0555&",\
"hours":{"from":"09:00","to":"15:00"},"contacts":[{"name":"C","phone":"0777&"}]}/; s/\n//' |
  "$PROGRAM" send desk

"$PROGRAM" run desk --dialer ./dialer --pager ./pager --country-code 44 2> log &
worker=$!
trap 'kill -9 $worker 2> /dev/null || true' EXIT

wait_for dialed '--number=+445551'
"$PROGRAM" incoming desk --key well --from +44555$people
wait_for log " p$people: confirmed"
"$PROGRAM" incoming desk --key well --from +447772000 --person p2000
wait_for log ' p2000: confirmed'
"$PROGRAM" incoming desk --key help --from +445552999
wait_for pages 'HELP NEEDED: P (p2999), 05552999, due'

"$PROGRAM" status desk > status
wait_for status "1 with staff, $((people - 3)) open, 2 confirmed"
