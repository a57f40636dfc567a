#!/bin/sh
# Puts back a thousand of 10,000 nodes at once, which were held for an outage in records from before
# --return-after. Each has a strike, and keeps it.
set -eu
. "$(dirname "$0")/helpers.sh"
count=1000

for ending in down passed; do seq -f "n%g $ending" "$count"; done | write_records
mkdir drained
seq -f 'drained/n%g' "$count" | xargs touch
"$PROGRAM" strikes --state state > before

cat > cluster <<'END'
#!/bin/sh
case $1 in
  nodes) ls drained | awk '
    { out[$1] }
    END { for (n = 1; n <= 10000; n++) print "n" n, (("n" n) in out ? "drained" : "up"), 0 }' ;;
  resume) rm "drained/$2" ;;
esac
END
chmod +x cluster

start_watch --cluster ./cluster --cap 3 --interval 200ms --return-after 1s
wait_until 60 '[ "$(grep -c "put back in service by the watch" log)" -eq "$count" ]'

[ "$("$PROGRAM" status --state state)" = "0 withdrawn for testing, 0 held for repair" ]
[ -z "$(ls drained)" ]
"$PROGRAM" strikes --state state | cmp - before
"$PROGRAM" evidence "n$count" --state state | grep -q 'put back in service by the watch'
stop_watch
