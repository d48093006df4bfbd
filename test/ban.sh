#!/bin/sh
# Adds the package to an audit program, as a user would. The program has to be able to ban the
# nominal-size assumption, and mustn't be able to clear a flag.
set -e

package=$PWD
work=$(mktemp -d)
trap 'rm -rf "$work"' EXIT
mkdir "$work/src"
cp package.stet "$work"
cd "$work"
stet add "$package" audit/traploss > log 2>&1 || { cat log; exit 1; }

# Writes a program that runs these lines on a trap whose orifice is unknown.
program() {
  cat > src/main.stet <<END
import audit/traploss

fn main() {
  plant = traploss.Plant { steam_kj_per_kg: 2700.0, boiler_efficiency: 0.8, fuel_price_per_gj: 10.0 }
  var trap = traploss.Trap {
    tag: "T-1",
    area: "Dryers",
    state: :leaking,
    inlet: traploss.Pressure.bar_gauge(7.0),
    return_line: traploss.Pressure.bar_gauge(0.0),
    hours_per_year: 100.0,
    orifice: none,
    connection: :dn15,
  }

$(printf '  %s\n' "$@")
  Console.print("{traploss.estimate(trap, plant)}")
}
END
}

prints() {
  stet build src/main.stet --dev -o audit > log 2>&1 || { cat log; exit 1; }
  [ "$(./audit)" = "$1" ] || { echo "expected $1, but got $(./audit)"; exit 1; }
}

is_rejected() {
  if stet build src/main.stet --dev -o audit > log 2>&1; then echo "built despite: $1"; exit 1; fi
  grep -q "$1" log || { cat log; exit 1; }
}

assume='trap = traploss.assume_nominal_orifice(trap)'
loss='493 kg live, 219 kg flash, 1.9 GJ, cost 24.02'

program "$assume"
prints "$loss (orifice assumed)"

program "$assume" 'if edit trap.orifice is some(orifice) { orifice.is_assumed = false }'
is_rejected 'error: private-field'

program "$assume" 'var found = traploss.estimate(trap, plant)' 'found.is_assumed = false'
is_rejected 'error: private-field'

printf '\nlimits src/main.stet\n  nobody may use audit/traploss.assume_nominal_orifice\n' >> package.stet

program "$assume"
is_rejected 'over-limits.*assume_nominal_orifice'

program 'trap.orifice = traploss.Orifice.millimeters(3.0)'
prints "$loss"
