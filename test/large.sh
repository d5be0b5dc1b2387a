#!/bin/sh
# Takes 3,000 people through a crash and a drain, and checks that each is accounted for.
set -eu
. "$(dirname "$0")/helpers.sh"

people=3000

cat > dialer <<'END'
#!/bin/sh
case "$3" in
  *[02468]) echo human ;;
  *) echo machine ;;
esac
echo key 1
END
printf '#!/bin/sh\nprintf "%%s\\n" "$(cat)" >> pages\n' > pager
chmod +x dialer pager
touch pages log

seq $people | sed 's/.*/{"type":"enroll","id":"p&","name":"P","phone":"555&",\
"hours":{"from":"09:00","to":"15:00"},"contacts":[{"name":"C","phone":"777&"}]}/; s/\n//' |
  "$PROGRAM" send desk

start_worker() {
  "$PROGRAM" run desk --dialer ./dialer --pager ./pager --lines 8 2>> log &
  worker=$!
}
trap 'kill -9 $worker 2> /dev/null || true' EXIT

start_worker
wait_for log ' p501: called'
kill -9 $worker
wait $worker || true
start_worker
wait_for log " p$people: called"

# Help still gets through once the inbox can't be watched.
rm -r desk/inbox
sleep 1
"$PROGRAM" incoming desk --key help --from anonymous
wait_for pages 'HELP NEEDED: anonymous called in'

kill -TERM $worker
wait $worker

"$PROGRAM" status desk > status
sed -n 's/^\[confirmed\] P (p\([0-9]*\)).*/\1/p' status > confirmed
sed -n 's/^UNRESOLVED: P (p\([0-9]*\)).*/\1/p' pages > paged
seq $people > everyone
sort -n confirmed paged | diff - everyone
test -s confirmed
if grep '[13579]$' confirmed; then echo 'a machine confirmed these'; exit 1; fi

# The next run reminds staff of everyone that they were handed, in one page.
: > pages
"$PROGRAM" run desk --dialer ./dialer --pager ./pager --remind-after 1ms 2>> log &
worker=$!
wait_for log 'reminded staff: STILL WAITING: #1, '
kill -TERM $worker
wait $worker
sed -n 's/^  #[0-9]* P (p\([0-9]*\)).*/\1/p' pages | sort -nu > reminded
sort -n paged | diff - reminded
