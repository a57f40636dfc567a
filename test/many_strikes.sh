#!/bin/sh
# Lists the strikes of 10,000 nodes, which have one, two or three each, and wipes those of a thousand
# that were held and have all been put back at once.
set -eu

mkdir state
awk -v now="$(date -u +%Y-%m-%dT%H:%M:%SZ)" '
  function closed(node, ending, strike) {
    printf "{\"case\":{\"node\":\"n%d\",\"opened\":\"%s\",", node, now
    printf "\"reason\":{\"failed_jobs\":{}}},\"ending\":\"%s\",\"at\":\"%s\"%s}", ending, now, strike
  }
  BEGIN {
    printf "{\"held\":{"
    for (n = 0; n < 1000; n++) { printf "%s\"n%d\":", n ? "," : "", n; closed(n, "struck_out", "") }
    printf "},\"past\":["
    for (n = 0; n < 10000; n++) for (k = 0; k <= n % 3; k++) {
      if (n + k) printf ","
      closed(n, "passed", ",\"strike\":\"standing\"")
    }
    print "]}"
  }' > state/records.json

"$PROGRAM" strikes --state state > before
[ "$(wc -l < before)" -eq 10001 ]
[ "$(sed -n '2p;$p' before | tr -s ' \n' ' ')" = "n1001 3 n9999 1 " ]

cat > cluster <<'END'
#!/bin/sh
if [ "$1" = nodes ]; then seq -f 'n%g up 0' 0 9999; fi
END
chmod +x cluster

"$PROGRAM" watch --cluster ./cluster --state state --cap 3 > log &
watch=$!
trap 'kill "$watch"' EXIT
for _ in $(seq 300); do
  if [ -s log ]; then break; fi
  sleep 0.2
done

"$PROGRAM" strikes --state state > after
grep -Ev '^n[0-9]{1,3} ' before | cmp - after
