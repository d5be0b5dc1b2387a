#!/bin/sh
# Runs the demo through the built program, $PROGRAM, with real processes and signals.
set -eu
. "$(dirname "$0")/helpers.sh"

demo=$(dirname "$0")/../demo

# Ida's and Joe's phones ring for a minute, which could keep the others from a line.
grep -v -e '"ida"' -e '"joe"' "$demo/people.jsonl" | "$PROGRAM" send desk
"$PROGRAM" run desk --dialer "$demo/dialer" --pager "$demo/pager" \
  --lines 2 --tries 2 --retry-after 1ms --drain-time 1s 2> log &
worker=$!
trap 'kill -9 $worker 2> /dev/null || true' EXIT

wait_for log 'ada: confirmed'
wait_for log 'HELP NEEDED: Eva Marsh'
wait_for log 'ben: called Dora Lind 5550121: a person answered, 1 was pressed'
wait_for log 'UNRESOLVED: Gus Petrov'
wait_for log 'called Hana Petrov 5550142: a machine answered, 1 was pressed'

# They now take the only two lines.
"$PROGRAM" send desk "$demo/people.jsonl"
"$PROGRAM" incoming desk --key help --from 5550101
wait_for log 'HELP NEEDED: Ada Byrne'
"$PROGRAM" incoming desk --key well --from 5550108
wait_for log 'ida: called Ida Quinn 5550108: the worker hung up'

kill -TERM $worker
wait $worker
wait_for log 'UNRESOLVED: Joe Ruiz'
"$PROGRAM" status desk > status
wait_for status '4 with staff, 0 open, 2 confirmed, 0 excused'
wait_for status 'Pages not yet sent: 0'
test -z "$(ls desk/inbox)"
