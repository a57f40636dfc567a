#!/bin/sh
# Lists the strikes of 10,000 nodes, which have one, two or three each, and wipes those of a thousand
# that were held and have all been put back at once.
set -eu
. "$(dirname "$0")/helpers.sh"

awk 'BEGIN {
  for (n = 0; n < 1000; n++) print "n" n, "struck_out"
  for (n = 0; n < 10000; n++) for (k = 0; k <= n % 3; k++) print "n" n, "passed"
}' | write_records

"$PROGRAM" strikes --state state > before
[ "$(wc -l < before)" -eq 10001 ]
[ "$(sed -n '2p;$p' before | tr -s ' \n' ' ')" = "n1001 3 n9999 1 " ]

cat > cluster <<'END'
#!/bin/sh
if [ "$1" = nodes ]; then seq -f 'n%g up 0' 0 9999; fi
END
chmod +x cluster

start_watch --cluster ./cluster --cap 3
wait_until 60 'grep -q "no longer held" log'

"$PROGRAM" strikes --state state > after
grep -Ev '^n[0-9]{1,3} ' before | cmp - after
stop_watch
