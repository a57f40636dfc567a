#!/bin/sh
# Finds the bad node among 10,000, from 200,000 jobs of up to 2,048 nodes. One job in ten fails by
# chance, ten users fail everywhere, and n4242 ruins every job of the last two hours.
set -eu
. "$(dirname "$0")/helpers.sh"

awk -v now="$(date +%s)" '
  function below(n) { seed = seed * 16807 % 2147483647; return seed % n }
  BEGIN {
    seed = 1
    for (id = 1; id <= 200000; id++) {
      user = below(500)
      size = below(100) == 0 ? 2 ^ (8 + below(4)) : 2 ^ below(6)
      first = below(10001 - size)
      is_ruined = id > 192800 && first <= 4242 && 4242 < first + size
      has_failed = user < 10 || below(10) == 0 || is_ruined
      printf "%d u%d %d %s n%d", id, user, now - 200000 + id, has_failed ? "failed" : "completed", first
      for (n = first + 1; n < first + size; n++) printf ",n%d", n
      print ""
    }
  }' > jobs
seq -f 'n%g up 1' 0 9999 > nodes

cat > cluster <<'END'
#!/bin/sh
case $1 in
  jobs) awk -v since="$2" '$3 >= since' jobs ;;
  nodes) cat nodes ;;
  *) echo "$*" >> orders ;;
esac
END
chmod +x cluster

"$PROGRAM" rank --cluster ./cluster > ranking
sed -n 2p ranking | grep -q '^n4242 '

# The drain has no effect here, so it's ordered again each round, and no other node is suspected.
start_watch --cluster ./cluster --cap 20 --interval 1s
wait_until 100 '[ -e orders ] && [ "$(wc -l < orders)" -ge 3 ]'
[ "$(sort -u orders)" = "drain n4242" ]
stop_watch
