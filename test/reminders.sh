#!/bin/sh
# Follows 100 requests for help with a real pager, which hangs on every reminder once it's told to.
set -eu
. "$(dirname "$0")/helpers.sh"

# Runs a command, and fails if it takes a second.
promptly() {
  began=$(date +%s%3N)
  "$@"
  if [ $(($(date +%s%3N) - began)) -ge 1000 ]; then echo "'$*' took a second"; exit 1; fi
}

cat > pager <<'END'
#!/bin/sh
text=$(cat)
case "$text" in
  'STILL WAITING'*) if [ -e hangs ]; then echo hanging >> pages; sleep 60; fi ;;
esac
printf '%s\n' "$text" >> pages
END
chmod +x pager
touch pages log

"$PROGRAM" incoming desk --key help --from 1 2> /dev/null || [ $? = 3 ]
"$PROGRAM" run desk --dialer true --pager ./pager --remind-after 1s --visit-time 1s 2>> log &
worker=$!
trap 'kill -9 $worker 2> /dev/null || true' EXIT

wait_for pages 'STILL WAITING: 1 called in'
"$PROGRAM" take desk 1 --by s1
wait_for pages 'taken by s1'
"$PROGRAM" close desk 1 --by s2 --note 'ambulance came'
wait_for log '#1: closed by s2: ambulance came'

touch hangs
for from in $(seq 2 100); do "$PROGRAM" incoming desk --key help --from "$from"; done
wait_for log 'HELP NEEDED: 100 called in'
sleep 2
wait_for pages hanging
"$PROGRAM" incoming desk --key help --from 999
promptly wait_for pages 'HELP NEEDED: 999 called in'

kill -TERM $worker
promptly wait $worker
"$PROGRAM" status desk > status
wait_for status 'Follow-ups: 100 waiting, 0 taken, 1 closed'
