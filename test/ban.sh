#!/bin/sh
# Adds the package to an audit program, as a user would. The program has to be able to ban the
# nominal-size assumption, and mustn't be able to get round the ban.
set -e
. test/audit_program.inc

source=$PWD
package=audit/traploss
work=$(mktemp -d)
trap 'rm -rf "$work"' EXIT
mkdir "$work/src"
cp package.stet "$work"
cd "$work"
stet add "$source" $package > log 2>&1 || { cat log; exit 1; }

program "$assume"
prints "$loss (orifice assumed)"

# The nominal sizes can only be had from the marked function.
program 'trap.orifice = traploss.Orifice.millimeters(traploss.nominal_diameter(:dn15))'
is_rejected 'error: not-public.*nominal_diameter'

# The flows, which have no flag, can't be called.
imports='import audit/traploss/flow'
program '_ = flow.live_steam(:drip, 3.0, 801_325, 101_325)'
is_rejected 'error: not-listed.*live_steam'
imports=

# The function is restricted, so a caller that lists what it uses has to name it.
uses='uses Console, Log'
program "$assume"
is_rejected 'error: missing-uses.*assume_nominal_orifice'
uses=

# The ban works by the function's name, and as part of a ban on every opt-out.
cp package.stet unlimited
for banned in audit/traploss.assume_nominal_orifice 'other opt-outs'; do
  { cat unlimited; printf '\nlimits src/main.stet\n  nobody may use %s\n' "$banned"; } > package.stet

  program "$assume"
  is_rejected 'over-limits.*assume_nominal_orifice'

  program 'trap = [trap].map(traploss.assume_nominal_orifice)[0]'
  is_rejected 'over-limits.*assume_nominal_orifice'

  program "$measure"
  prints "$loss"
done
