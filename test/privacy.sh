#!/bin/sh
# An audit program mustn't be able to clear a flag, or to change what the package worked out.
set -e
. test/audit_program.inc
work_in_a_subfolder

# A flag can't be cleared, and a flagged size or figure can't be moved to where there's no flag.
found='var found = traploss.estimate(trap, plant)'
clear='var clear = traploss.Estimate.zero()'
survey='var survey = traploss.survey([trap], plant)'

is_private() {
  program "$assume" "$@"
  is_rejected 'error: private-field'
}

is_private 'if edit trap.orifice is some(orifice) { orifice.is_assumed = false }'
is_private 'if edit trap.orifice is some(orifice) { orifice.diameter = 5.0 }'
is_private 'if edit trap.orifice is some(orifice) { orifice.assumed_for = :dn50 }'
is_private 'trap.orifice = traploss.Orifice { diameter: 3.0, is_assumed: false, assumed_for: none }'
is_private "$found" 'found.is_assumed = false'
is_private "$found" "$clear" 'clear.loss = found.loss'
is_private "$found" 'found = traploss.Estimate { loss: found.loss, is_assumed: false }'
is_private "$survey" 'survey.traps.clear()'
is_private "$survey" 'survey.areas["Dryers"] = traploss.Estimate.zero()'
is_private "$survey" 'survey.total = traploss.Estimate.zero()'

# Nor can a share's flag be cleared, or the share be moved to an entry that has none.
area='var area = survey.worst_first()[0]'

is_private "$survey" "$area" 'area.is_assumed = false'
is_private "$survey" "$area" 'area.total = traploss.Estimate.zero()'
is_private "$survey" "$area" 'area.share = 50.0'

# Nor can a plan's flags be cleared, or what it chose be changed.
costed='trap.repair_cost = 400'
plan='var plan = traploss.plan([trap], plant)'
repair='var repair = plan.repairs[0]'
total='var total = plan.total'

is_private "$costed" "$plan" 'plan.is_assumed = false'
is_private "$costed" "$plan" 'plan.repairs.clear()'
is_private "$costed" "$plan" 'plan.areas.clear()'
is_private "$costed" "$plan" 'plan.total = traploss.plan([], plant).total'
is_private "$costed" "$plan" "$repair" 'repair.saving = traploss.Estimate.zero()'
is_private "$costed" "$plan" "$repair" 'repair.is_chosen = false'
is_private "$costed" "$plan" "$total" 'total.saving = traploss.Estimate.zero()'
is_private "$costed" "$plan" "$total" 'total.deferred_saving = traploss.Estimate.zero()'
is_private "$costed" "$plan" "$total" 'total.is_assumed = false'

# Bare losses can't be added, since their sum would have no flag.
program "$assume" "$found" '_ = found.loss + found.loss'
is_rejected 'error: no-operator'

# README.md says that the flag stops at these two.
program "$assume" "$found" 'Console.print("{found.loss}")'
builds
./audit | head -n 1 | grep live_kg | grep -qv assumed || { ./audit; exit 1; }

program "$assume" 'trap.orifice = traploss.Orifice.millimeters(trap.orifice?.diameter else 0.0)'
prints "$loss"
