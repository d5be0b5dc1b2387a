#!/bin/sh
# Checks that a real dialer which exits with 0 when it's told to hang up confirms nobody.
set -eu
. "$(dirname "$0")/helpers.sh"

cat > dialer <<'END'
#!/bin/sh
trap 'exit 0' TERM
echo human
echo key 1
echo "$3" >> rung
sleep 60 &
wait
END
chmod +x dialer
touch rung

echo '{"type":"enroll","id":"a","name":"a","phone":"1","hours":{"from":"00:00","to":"23:59"}}' |
  "$PROGRAM" send desk
"$PROGRAM" run desk --dialer ./dialer --pager true \
  --call-time 2s --tries 2 --retry-after 1s --drain-time 1s 2> log &
worker=$!
trap 'kill -9 $worker 2> /dev/null || true' EXIT

# The first call runs out of time, and the drain ends the second.
patience=15
wait_for_count rung 2 number

kill -TERM $worker
wait $worker

"$PROGRAM" status desk > status
if ! grep -qF '[waiting] a (a)' status ||
  [ "$(grep -c '1 was pressed, the worker hung up' status)" -ne 2 ]; then
  echo "expected a to be with staff after two calls, but got: $(cat status)"
  exit 1
fi
