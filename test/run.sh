#!/bin/sh
# Tries the built program, $PROGRAM, in an empty folder.
set -eu

key=000102030405060708090a0b0c0d0e0f

{ echo "setup $key 1 5"; sleep 1; } | "$PROGRAM" capture eth0 > lines
head -n 1 lines | grep -q '^ready '
grep -q '^flow 5 ' lines
tail -n 1 lines | grep -q '^until '

# Prints the flows that a short run sampled. It sees nearly all 200, and samples about half.
sampled_flows() {
  "$PROGRAM" run eth0 --rate 2 --flows 200 --packets 20000 --for 3s > report
  awk '$1 == "tcp" || $1 == "udp" { print $2, $3 }' report | sort
}

# Each run draws its own key, so two of them share only about half of their flows.
unset FLOWSUP_KEY
sampled_flows > first
sampled_flows > second
test "$(comm -12 first second | wc -l)" -ge 10
test "$(comm -3 first second | wc -l)" -ge 40
