# What the scripts in this folder share. It has no #! line, so it isn't run as a test.

# A time zone in which it's about noon, so that no test runs past midnight.
hours_behind_utc=$((($(date -u +%-H) + 12) % 24))
TZ=ZZZ$hours_behind_utc
export TZ

# How many seconds a wait lasts before the script fails.
patience=60

# Runs a command until it succeeds.
wait_until() {
  for _ in $(seq $((patience * 10))); do
    if "$@"; then return; fi
    sleep 0.1
  done
  echo "expected $*"
  return 1
}

# Waits for the file $1 to have the text $2.
wait_for() {
  wait_until grep -qF -- "$2" "$1" || { echo "but it ends with: $(tail -n 50 "$1")"; exit 1; }
}

# Waits for the file $1 to have just $2 lines that match the pattern $3.
wait_for_count() {
  wait_until has_count "$@" || { echo "but got $(grep -c -- "$3" "$1")"; exit 1; }
}

has_count() { [ "$(grep -c -- "$3" "$1")" -eq "$2" ]; }
