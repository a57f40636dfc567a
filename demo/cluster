#!/bin/sh
# A pretend cluster of 32 nodes, kept in the folder demo-cluster, which `init` makes.
#
# n07 is broken, n19 needs a reboot, and n26 was only unlucky. All of eve's jobs fail.
set -eu
home=demo-cluster

is_busy() { [ "$(date +%s)" -lt "$(cat "$home/$1.busy-until")" ]; }

# A rename, so that a listing never sees half of a change.
set_value() {
  echo "$2" > "$home/$1.new"
  mv "$home/$1.new" "$home/$1"
}

require_idle() {
  if [ "$(cat "$home/$1.state")" != drained ] || is_busy "$1"; then
    echo "$1 was in use" | tee -a "$home/harm"
    exit 2
  fi
}

case $1 in
  init)
    mkdir "$home"
    for node in $(seq -f n%02g 0 31); do
      set_value "$node.state" up
      set_value "$node.busy-until" 0
    done
    echo "uncorrectable memory errors" > "$home/n07.fault"
    echo "the network card is stuck" > "$home/n19.fault"
    awk -v now="$(date +%s)" 'BEGIN {
      split("ann bob cy dee eve", users)
      for (id = 1; id <= 400; id++) {
        user = users[id % 5 + 1]
        size = id % 3 + 2
        first = id * 7 % (33 - size)
        outcome = user == "eve" ? "failed" : "completed"
        nodes = ""
        for (n = first; n < first + size; n++) {
          nodes = nodes (n == first ? "" : ",") sprintf("n%02d", n)
          if (id > 300 && (n == 7 || n == 19 || n == 26)) outcome = "failed"
        }
        printf "%d %s %d %s %s\n", id, user, now - (401 - id) * 60, outcome, nodes
      }
    }' > "$home/jobs"
    ;;
  jobs)
    awk -v since="$2" '$3 >= since' "$home/jobs"
    ;;
  nodes)
    for node in $(seq -f n%02g 0 31); do
      read -r state < "$home/$node.state"
      if [ "$state" = up ] || is_busy "$node"; then jobs=1; else jobs=0; fi
      echo "$node $state $jobs"
    done
    ;;
  drain)
    set_value "$2.busy-until" $(($(date +%s) + 2))
    set_value "$2.state" drained
    ;;
  resume)
    set_value "$2.state" up
    ;;
  reboot)
    require_idle "$2"
    sleep 1
    if [ "$2" = n19 ]; then rm -f "$home/n19.fault"; fi
    ;;
  test)
    require_idle "$2"
    require_idle "$3"
    sleep 1
    for node in "$2" "$3"; do
      if [ -e "$home/$node.fault" ]; then cat "$home/$node.fault"; exit 1; fi
    done
    echo "198 Gb/s"
    ;;
  *)
    echo "unknown command: $1" >&2
    exit 2
    ;;
esac
