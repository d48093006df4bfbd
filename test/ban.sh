#!/bin/sh
# Adds the package to an audit program, as a user would. The program has to be able to ban the
# nominal-size assumption, and mustn't be able to get round the ban or to clear a flag.
set -e

package=$PWD
work=$(mktemp -d)
trap 'rm -rf "$work"' EXIT
mkdir "$work/src"
cp package.stet "$work"
cd "$work"
stet add "$package" audit/traploss > log 2>&1 || { cat log; exit 1; }

# Writes a program that runs these lines on a trap whose orifice is unknown.
program() {
  lines=$*
  cat > src/main.stet <<END
import audit/traploss
$imports

fn main() $uses {
  plant = traploss.Plant { steam_kj_per_kg: 2700.0, boiler_efficiency: 0.8, fuel_price_per_gj: 10.0 }
  var trap = traploss.Trap {
    tag: "T-1",
    area: "Dryers",
    state: :leaking,
    inlet: traploss.Pressure.bar_gauge(7.0),
    return_line: traploss.Pressure.bar_gauge(0.0),
    hours_per_year: 100.0,
    orifice: none,
    connection: :dn15,
  }

$(printf '  %s\n' "$@")
  Console.print("{traploss.estimate(trap, plant)}")
}
END
}

prints() {
  stet build src/main.stet --dev -o audit > log 2>&1 || { cat log; exit 1; }
  [ "$(./audit)" = "$1" ] || { echo "expected $1, but got $(./audit)"; exit 1; }
}

is_rejected() {
  if stet build src/main.stet --dev -o audit > log 2>&1; then echo "built: $lines"; exit 1; fi
  grep -q "$1" log || { cat log; exit 1; }
}

imports=
uses=
assume='trap = traploss.assume_nominal_orifice(trap)'
loss='493 kg live, 219 kg flash, 1.9 GJ, cost 24.02'

program "$assume"
prints "$loss (orifice assumed)"

# A flag can't be cleared, and a flagged size or figure can't be moved to where there's no flag.
found='var found = traploss.estimate(trap, plant)'
clear='var clear = traploss.Estimate.zero()'
survey='var survey = traploss.survey([trap], plant)'

is_private() {
  program "$assume" "$@"
  is_rejected 'error: private-field'
}

is_private 'if edit trap.orifice is some(orifice) { orifice.is_assumed = false }'
is_private 'if edit trap.orifice is some(orifice) { orifice.diameter = 5.0 }'
is_private 'if edit trap.orifice is some(orifice) { orifice.assumed_for = :dn50 }'
is_private 'trap.orifice = traploss.Orifice { diameter: 3.0, is_assumed: false, assumed_for: none }'
is_private "$found" 'found.is_assumed = false'
is_private "$found" "$clear" 'clear.loss = found.loss'
is_private "$found" 'found = traploss.Estimate { loss: found.loss, is_assumed: false }'
is_private "$survey" 'survey.traps.clear()'
is_private "$survey" 'survey.areas["Dryers"] = traploss.Estimate.zero()'
is_private "$survey" 'survey.total = traploss.Estimate.zero()'

# Nor can a share's flag be cleared, or the share be moved to an entry that has none.
area='var area = survey.worst_first()[0]'

is_private "$survey" "$area" 'area.is_assumed = false'
is_private "$survey" "$area" 'area.total = traploss.Estimate.zero()'
is_private "$survey" "$area" 'area.share = 50.0'

# Nor can a plan's flags be cleared, or what it chose be changed.
costed='trap.repair_cost = 400'
plan='var plan = traploss.plan([trap], plant)'
repair='var repair = plan.repairs[0]'
total='var total = plan.total'

is_private "$costed" "$plan" 'plan.is_assumed = false'
is_private "$costed" "$plan" 'plan.repairs.clear()'
is_private "$costed" "$plan" 'plan.areas.clear()'
is_private "$costed" "$plan" 'plan.total = traploss.plan([], plant).total'
is_private "$costed" "$plan" "$repair" 'repair.saving = traploss.Estimate.zero()'
is_private "$costed" "$plan" "$repair" 'repair.is_chosen = false'
is_private "$costed" "$plan" "$total" 'total.saving = traploss.Estimate.zero()'
is_private "$costed" "$plan" "$total" 'total.deferred_saving = traploss.Estimate.zero()'
is_private "$costed" "$plan" "$total" 'total.is_assumed = false'

# A repair cost or a budget that's out of range panics, and doesn't pass for none.
for line in 'trap.repair_cost = number' '_ = traploss.plan([], plant, number)'; do
  program "$assume" 'number = Env.args()[0].to_int() else 0' "$line"
  stet build src/main.stet --dev -o audit > log 2>&1 || { cat log; exit 1; }
  ./audit 1000000000000 > log 2>&1 || { cat log; exit 1; }
  if ./audit 1000000000001 > log 2>&1; then echo "accepted: $line"; exit 1; fi
  grep -q '^stopped: Where' log || { cat log; exit 1; }
done

# Bare losses can't be added, since their sum would have no flag.
program "$assume" "$found" '_ = found.loss + found.loss'
is_rejected 'error: no-operator'

# The nominal sizes can only be had from the marked function.
program 'trap.orifice = traploss.Orifice.millimeters(traploss.nominal_diameter(:dn15))'
is_rejected 'error: not-public.*nominal_diameter'

# The flows, which have no flag, can't be called.
imports='import audit/traploss/flow'
program '_ = flow.live_steam(:drip, 3.0, 801_325, 101_325)'
is_rejected 'error: not-listed.*live_steam'
imports=

# README.md says that the flag stops at these two.
program "$assume" "$found" 'Console.print("{found.loss}")'
stet build src/main.stet --dev -o audit > log 2>&1 || { cat log; exit 1; }
./audit | head -n 1 | grep live_kg | grep -qv assumed || { ./audit; exit 1; }

program "$assume" 'trap.orifice = traploss.Orifice.millimeters(trap.orifice?.diameter else 0.0)'
prints "$loss"

# The function is restricted, so a caller that lists what it uses has to name it.
uses='uses Console, Log'
program "$assume"
is_rejected 'error: missing-uses.*assume_nominal_orifice'
uses=

# The ban works by the function's name, and as part of a ban on every opt-out.
cp package.stet unlimited
for banned in audit/traploss.assume_nominal_orifice 'other opt-outs'; do
  { cat unlimited; printf '\nlimits src/main.stet\n  nobody may use %s\n' "$banned"; } > package.stet

  program "$assume"
  is_rejected 'over-limits.*assume_nominal_orifice'

  program 'trap = [trap].map(traploss.assume_nominal_orifice)[0]'
  is_rejected 'over-limits.*assume_nominal_orifice'

  program 'trap.orifice = traploss.Orifice.millimeters(3.0)'
  prints "$loss"
done
