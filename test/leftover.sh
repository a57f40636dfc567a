#!/bin/sh
# A listing is refused if its command leaves a process behind, which may not have finished printing.
set -eu

cat > cluster <<'END'
#!/bin/sh
echo "1 ann $(date +%s) failed n1"
(sleep 5; echo "2 ann $(date +%s) completed n1") &
END
chmod +x cluster

code=0
"$PROGRAM" rank --cluster ./cluster > ranking 2> errors || code=$?
cat ranking errors
[ "$code" = 1 ]
[ ! -s ranking ]
grep -qx 'error: jobs: left a process behind' errors  # A test's build adds a trace.
