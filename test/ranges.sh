#!/bin/sh
# A repair cost or a budget that's out of range panics, and doesn't pass for none.
set -e
. test/audit_program.inc
work_in_a_subfolder

for line in 'trap.repair_cost = number' '_ = traploss.plan([], plant, number)'; do
  program "$assume" 'number = Env.args()[0].to_int() else 0' "$line"
  builds
  ./audit 1000000000000 > log 2>&1 || { cat log; exit 1; }
  if ./audit 1000000000001 > log 2>&1; then echo "accepted: $line"; exit 1; fi
  grep -q '^stopped: Where' log || { cat log; exit 1; }
done
