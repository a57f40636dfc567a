#!/bin/sh
# Puts back a thousand of 10,000 nodes at once, which were held for an outage in records from before
# --return-after. Each has a strike, and keeps it.
set -eu
count=1000

mkdir state drained
awk -v count="$count" -v now="$(date -u +%Y-%m-%dT%H:%M:%SZ)" '
  function closed(node, ending, strike) {
    printf "{\"case\":{\"node\":\"n%d\",\"opened\":\"%s\",", node, now
    printf "\"reason\":{\"failed_jobs\":{}}},\"ending\":\"%s\",\"at\":\"%s\"%s}", ending, now, strike
  }
  BEGIN {
    printf "{\"held\":{"
    for (n = 1; n <= count; n++) { printf "%s\"n%d\":", (n > 1 ? "," : ""), n; closed(n, "down", "") }
    printf "},\"past\":["
    for (n = 1; n <= count; n++) { if (n > 1) printf ","; closed(n, "passed", ",\"strike\":\"standing\"") }
    print "]}"
  }' > state/records.json
seq -f 'drained/n%g' "$count" | xargs touch
"$PROGRAM" strikes --state state > before

cat > cluster <<'END'
#!/bin/sh
case $1 in
  nodes) ls drained | awk '
    { out[$1] }
    END { for (n = 1; n <= 10000; n++) print "n" n, (("n" n) in out ? "drained" : "up"), 0 }' ;;
  resume) rm "drained/$2" ;;
esac
END
chmod +x cluster

"$PROGRAM" watch --cluster ./cluster --state state --cap 3 --interval 200ms --return-after 1s > log &
watch=$!
trap 'kill "$watch"' EXIT
for _ in $(seq 300); do
  if [ "$(grep -c 'put back in service by the watch' log)" -eq "$count" ]; then break; fi
  sleep 0.2
done

[ "$("$PROGRAM" status --state state)" = "0 withdrawn for testing, 0 held for repair" ]
[ -z "$(ls drained)" ]
"$PROGRAM" strikes --state state | cmp - before
"$PROGRAM" evidence "n$count" --state state | grep -q 'put back in service by the watch'
