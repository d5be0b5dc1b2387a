#!/bin/sh
# Times retries from the dialer's side, with calls that ring out within milliseconds of each other.
set -eu
. "$(dirname "$0")/helpers.sh"

people=8

# A retry keeps ringing, so that no call's end wakes the worker for the next.
cat > dialer <<'END'
#!/bin/sh
number=${3#--number=}
if [ -e "ended-$number" ]; then
  echo $(($(date +%s%3N) - $(cat "ended-$number"))) >> gaps
  sleep 20
else
  sleep "1.00$number"
  date +%s%3N > "ended-$number"
fi
echo no-answer
END
chmod +x dialer
touch gaps

seq $people |
  sed 's/.*/{"type":"enroll","id":"&","name":"P","phone":"&","hours":{"from":"00:00","to":"23:59"}}/' |
  "$PROGRAM" send desk
"$PROGRAM" run desk --dialer ./dialer --pager true \
  --lines $people --tries 2 --retry-after 2s --drain-time 1ms 2> log &
worker=$!
trap 'kill -9 $worker 2> /dev/null || true' EXIT

patience=15
wait_for_count gaps $people .

kill -TERM $worker
wait $worker

if [ "$(grep -c '^2[0-9][0-9][0-9]$' gaps)" -ne $people ]; then
  echo "expected $people retries, each 2 to 3 s after its first call, but got (in ms):" $(cat gaps)
  exit 1
fi
