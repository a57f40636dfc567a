#!/bin/sh
# Runs the built program on the demo cluster, with real processes, a kill partway and a SIGTERM.
set -eu
. "$(dirname "$0")/helpers.sh"
cluster=$(dirname "$0")/../demo/cluster

start_demo_watch() { start_watch --cluster "$cluster" --cap 5 --interval 200ms; }

# Saves the status once there is one, and checks the cap.
read_status() {
  "$PROGRAM" status --state state > status 2> /dev/null || return 1
  read -r withdrawn _ < status
  [ "$withdrawn" -le 5 ] || fail "the cap was exceeded"
}

"$cluster" init
"$PROGRAM" rank --cluster "$cluster" | sed -n 2p | grep -q '^n07 '

start_demo_watch
wait_until 120 'read_status && grep -q "n07: test of n07 .* failed" log'
kill -9 "$watch"
wait "$watch" || true

start_demo_watch
wait_until 120 'read_status && grep -q "n26: returned" log &&
  grep -q "^0 withdrawn for testing, 1 held" status'
stop_watch

[ ! -e demo-cluster/harm ] || fail "$(cat demo-cluster/harm)"
grep -q '^n07 *held for repair' status || fail "n07 should be held"
"$PROGRAM" evidence n07 --state state | grep -q 'uncorrectable memory errors'
"$PROGRAM" evidence n19 --state state | grep -q 'reboot finished'
"$PROGRAM" evidence n19 --state state | grep -q 'returned to service: it passed'

# These share failures with the two bad nodes, or only with eve.
if grep -E 'n(0[0-689]|1[0-8]|2[0-3]): suspected' log; then fail "a bystander was suspected"; fi

# README.md shows these two in its example.
readme=$(dirname "$0")/../README.md
grep -qF "$(grep -m1 -o 'n07: suspected.*' log)" "$readme" || fail "README.md shows another log"
[ "$(grep -A2 '^    0 withdrawn' "$readme" | cut -c5-)" = "$(cat status)" ] ||
  fail "README.md shows another status"
