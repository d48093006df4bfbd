#!/bin/sh
# Adds the package to an audit program, as a user would. The program has to be able to ban the
# nominal-size assumption, and mustn't be able to get round the ban.
set -e
. test/audit_program.inc
work_in_a_new_project audit/traploss

program "$assume"
prints "$loss (orifice assumed)"

# The nominal sizes can only be had from the marked function.
program 'trap.orifice = traploss.Orifice.millimeters(traploss.nominal_diameter(:dn15))'
is_rejected 'error: not-public.*nominal_diameter'

# The flows, which have no flag, can't be called.
imports='import audit/traploss/flow'
program '_ = flow.live_steam(:drip, 3.0, 801_325, 101_325)'
is_rejected 'error: not-listed.*live_steam'
imports=

# The function is restricted, so a caller that lists what it uses has to name it.
uses='uses Console, Log'
program "$assume"
is_rejected 'error: missing-uses.*assume_nominal_orifice'
uses=

# The ban works by the function's name, and as part of a ban on every opt-out.
for banned in audit/traploss.assume_nominal_orifice 'other opt-outs'; do
  ban src/main.stet "$banned"

  program "$assume"
  is_rejected 'over-limits.*assume_nominal_orifice'

  program 'trap = [trap].map(traploss.assume_nominal_orifice)[0]'
  is_rejected 'over-limits.*assume_nominal_orifice'

  program "$measure"
  prints "$loss"
done

# README.md's ban covers a project's second program too.
ban src 'other opt-outs'
main=src/report/main.stet
program "$assume"
is_rejected 'over-limits.*assume_nominal_orifice'

program "$measure"
prints "$loss"
