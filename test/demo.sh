#!/bin/sh
# Runs the built program on the demo cluster, with real processes, a kill partway and a SIGTERM.
set -eu
cluster=$(dirname "$0")/../demo/cluster

fail() { echo "$1"; cat log; exit 1; }

start_watch() {
  "$PROGRAM" watch --cluster "$cluster" --state state --cap 5 --interval 200ms >> log 2>&1 &
  watch=$!
}

# Waits for a condition, and checks the cap meanwhile.
wait_until() {
  for _ in $(seq 600); do
    if "$PROGRAM" status --state state > status 2> /dev/null; then
      read -r withdrawn _ < status
      [ "$withdrawn" -le 5 ] || fail "the cap was exceeded"
      if eval "$1"; then return; fi
    fi
    sleep 0.2
  done
  fail "timed out waiting for: $1"
}

"$cluster" init
"$PROGRAM" rank --cluster "$cluster" | sed -n 2p | grep -q '^n07 '

start_watch
trap 'kill "$watch" 2> /dev/null || true' EXIT
wait_until 'grep -q "n07: test of n07 .* failed" log'
kill -9 "$watch"
wait "$watch" || true

start_watch
wait_until 'grep -q "n26: returned" log && grep -q "^0 withdrawn for testing, 1 held" status'
kill "$watch"
wait "$watch" || fail "SIGTERM should end the watch with exit code 0"

[ ! -e demo-cluster/harm ] || fail "$(cat demo-cluster/harm)"
grep -q '^n07 *held for repair' status || fail "n07 should be held"
"$PROGRAM" evidence n07 --state state | grep -q 'uncorrectable memory errors'
"$PROGRAM" evidence n19 --state state | grep -q 'reboot finished'
"$PROGRAM" evidence n19 --state state | grep -q 'returned to service: it passed'

# These share failures with the two bad nodes, or only with eve.
if grep -E 'n(0[0-689]|1[0-8]|2[0-3]): suspected' log; then fail "a bystander was suspected"; fi
