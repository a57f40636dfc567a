#!/bin/sh
# With real signals: a test that one kills has failed, unless the same signal stops the watch. Nor
# has it passed then, if it cleans up and exits with 0.
set -eu
. "$(dirname "$0")/helpers.sh"

now=$(date +%s)
for id in 1 2 3; do echo "$id ann $now completed p1,p2"; done > jobs
for id in 4 5 6 7 8 9 10 11; do echo "$id user$id $now failed a"; done >> jobs

cat > cluster <<'END'
#!/bin/sh
case $1 in
  jobs) cat jobs ;;
  nodes)
    for node in a p1 p2; do
      if [ -e "$node.out" ]; then echo "$node drained 0"; else echo "$node up 0"; fi
    done
    ;;
  drain) touch "$2.out" ;;
  resume) rm "$2.out" ;;
  test)
    [ "$2" = a ] || exit 0
    if [ ! -e cleans_up ]; then echo $$ > test.pid; exec sleep 60; fi
    trap 'kill $!; wait; exit 0' TERM
    sleep 60 &
    echo $$ > test.pid
    wait
    ;;
esac
END
chmod +x cluster

start_next_watch() {
  rm -f test.pid
  start_watch --cluster ./cluster --cap 3 --interval 50ms
}

wait_for_test() {
  wait_until 30 '[ -s test.pid ]'
  read -r pair_test < test.pid
  rm test.pid
}

for signal in TERM HUP TERM HUP TERM HUP; do
  start_next_watch
  wait_for_test
  kill -s "$signal" "$pair_test" "$watch"
  wait "$watch" || fail "$signal should end the watch with exit code 0"
done

if "$PROGRAM" evidence a --state state | grep 'test of'; then fail "a stop failed a test"; fi

touch cleans_up
start_next_watch
wait_for_test
kill "$pair_test"
sleep 0.05
stop_watch
rm cleans_up
if "$PROGRAM" evidence a --state state | grep 'test of'; then fail "a stop passed a test"; fi

start_next_watch
for signal in TERM KILL; do
  wait_for_test
  kill -s "$signal" "$pair_test"
done

wait_until 30 'grep -q "a: held for repair: it was convicted" log'
stop_watch
"$PROGRAM" evidence a --state state > evidence
grep -q 'failed after .* (killed by signal 15)' evidence
grep -q 'failed after .* (killed by signal 9)' evidence
