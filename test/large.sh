#!/bin/sh
# Runs the built program, $PROGRAM, on its largest inputs, in an empty folder.
set -eu

# The most packets and flows that it can simulate. A slow machine may have gaps.
"$PROGRAM" run eth0 eth1 --packets 1000000 --flows 16777216 --for 2s --report saved > printed
cmp saved printed
test "$(grep -c '^tcp ' printed)" -gt 10000

# Many interfaces, whose children keep crashing. Each gap that was logged is in the report.
"$PROGRAM" run $(seq -f 'eth%g' 100) --crash-every 1s --for 3s > printed 2> log
test "$(grep -c '^Gaps on ' printed)" = 100
logged=$(grep -c 'exited with code 70' log)
test "$logged" -ge 100
test "$(grep -c 'exited with code 70' printed)" = "$logged"

# The same traffic in a history, whose report has the same flows.
FLOWSUP_KEY=000102030405060708090a0b0c0d0e0f "$PROGRAM" run eth0 eth1 --packets 1000000 \
  --flows 16777216 --for 2s --history history --save-every 500ms > printed
"$PROGRAM" report history > reported
grep '^[tu][cd]p ' printed | sort > printed_flows
grep '^[tu][cd]p ' reported | sort | cmp - printed_flows
test "$(wc -l < printed_flows)" -gt 10000
