#!/bin/sh
# Runs the built program, $PROGRAM, in an empty folder.
set -eu

echo '{"type":"withdraw","id":"ada"}' | "$PROGRAM" send desk
grep -q ada desk/inbox/*.json
