# What the scripts in this folder share. It doesn't begin with #!, so it isn't run as one of them.

fail() { echo "$1"; cat log; exit 1; }

# start_watch OPTION...: the watch adds to the file `log`, and doesn't outlive the script.
start_watch() {
  touch log
  "$PROGRAM" watch --state state "$@" >> log 2>&1 &
  watch=$!
  trap 'kill "$watch" 2> /dev/null || true' EXIT
}

stop_watch() {
  kill "$watch"
  wait "$watch" || fail "SIGTERM should end the watch with exit code 0"
}

# wait_until SECONDS CONDITION
wait_until() {
  for _ in $(seq $(($1 * 10))); do
    if eval "$2"; then return; fi
    sleep 0.1
  done
  fail "timed out waiting for: $2"
}

# Saves a case that has just closed for each line of its input, which is NODE ENDING. One that
# passed gave a strike, and any other holds its node.
write_records() {
  mkdir state
  awk -v now="$(date -u +%Y-%m-%dT%H:%M:%SZ)" '
    function closed(strike) {
      return sprintf("{\"case\":{\"node\":\"%s\",\"opened\":\"%s\",", $1, now) \
        sprintf("\"reason\":{\"failed_jobs\":{}}},\"ending\":\"%s\",\"at\":\"%s\"%s}", $2, now, strike)
    }
    $2 == "passed" { past[past_count++] = closed(",\"strike\":\"standing\"") }
    $2 != "passed" { held[held_count++] = "\"" $1 "\":" closed("") }
    END {
      printf "{\"held\":{"
      for (at = 0; at < held_count; at++) printf "%s%s", (at ? "," : ""), held[at]
      printf "},\"past\":["
      for (at = 0; at < past_count; at++) printf "%s%s", (at ? "," : ""), past[at]
      print "]}"
    }' > state/records.json
}
