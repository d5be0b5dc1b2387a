#!/bin/sh
# Times a page for help from a pager that prints first, while all of the worker's output is blocked.
set -eu

# It prints more than its own pipe can hold.
cat > pager <<'END'
#!/bin/sh
echo sending
head -c 200000 /dev/zero
cat > page
date +%s%3N > sent
END
chmod +x pager

mkfifo pipe
exec 3<> pipe
dd if=/dev/zero of=pipe bs=4096 oflag=nonblock 2> /dev/null || true
"$PROGRAM" run desk --dialer true --pager ./pager > pipe 2>&1 3>&- &
worker=$!
trap 'kill -9 $worker 2> /dev/null || true' EXIT

for _ in $(seq 100); do
  if "$PROGRAM" status desk 2> /dev/null | grep -q 'is running'; then break; fi
  sleep 0.1
done

"$PROGRAM" incoming desk --key help --from 1
asked=$(date +%s%3N)
for _ in $(seq 50); do
  if [ -s sent ]; then break; fi
  sleep 0.1
done

if [ ! -s sent ] || [ $(($(cat sent) - asked)) -ge 1000 ]; then
  echo "expected a page within a second"
  exit 1
fi

grep -q '^HELP NEEDED: 1 called in' page
