# The scripts here share these functions, which write an audit program and try to build it. Each
# script first moves to a folder of its own, by one of the two `work_in` functions.

main=src/main.stet
imports=
uses=

assume='trap = traploss.assume_nominal_orifice(trap)'
measure='trap.orifice = traploss.Orifice.millimeters(3.0)'
loss='157642 kg live, 59548 kg flash, 586.4 GJ, cost 7330.14'

# Writes a program that runs these lines on README.md's D-1, whose orifice is unknown.
program() {
  lines=$*
  mkdir -p "$(dirname "$main")"
  cat > "$main" <<END
import $package
$imports

fn main() $uses {
  plant = traploss.Plant { steam_kj_per_kg: 2700.0, boiler_efficiency: 0.8, fuel_price_per_gj: 10.0 }
  var trap = traploss.Trap {
    tag: "D-1",
    area: "Dryers",
    state: :blowing_through,
    inlet: traploss.Pressure.bar_gauge(7.0),
    return_line: traploss.Pressure.bar_gauge(0.5),
    hours_per_year: 8000.0,
    orifice: none,
    connection: :dn15,
  }

$(printf '  %s\n' "$@")
  Console.print("{traploss.estimate(trap, plant)}")
}
END
}

builds() {
  stet build "$main" --dev -o audit > log 2>&1 || { cat log; exit 1; }
}

prints() {
  builds
  [ "$(./audit)" = "$1" ] || { echo "expected $1, but got $(./audit)"; exit 1; }
}

is_rejected() {
  if stet build "$main" --dev -o audit > log 2>&1; then echo "built: $lines"; exit 1; fi
  grep -q "$1" log || { cat log; exit 1; }
}

# A program in a subfolder sees only what an importer would. That's quicker than `stet add`, which
# proves the whole package.
work_in_a_subfolder() {
  package=traploss
  mkdir -p tmp
  work=$(mktemp -d "$PWD/tmp/audit_XXXXXX")
  trap 'rm -rf "$work"' EXIT
  cd "$work"
}

# Adds the package under each of these names. The program imports the last one.
work_in_a_new_project() {
  source=$PWD
  work=$(mktemp -d)
  trap 'rm -rf "$work"' EXIT
  mkdir "$work/src"
  cp package.stet "$work"
  cd "$work"
  for package in "$@"; do
    stet add "$source" "$package" > log 2>&1 || { cat log; exit 1; }
  done

  cp package.stet unlimited
}

# Bans the second argument in the programs that the first names, in place of any earlier ban.
ban() {
  { cat unlimited; printf '\nlimits %s\n  nobody may use %s\n' "$1" "$2"; } > package.stet
}
