// Every part's tests can use the helpers in this file. Its own tests, of the ranges, come last.

// Plants and traps.

const gas_fired = Plant { steam_kj_per_kg: 2700.0, boiler_efficiency: 0.8, fuel_price_per_gj: 10.0 }

// README.md's D-1, unless an argument says otherwise. It goes from 7 to 0.5 bar gauge, through a
// measured 3 mm on DN15.
fn sample(
  tag: Str = "D-1",
  area: Str = "Dryers",
  state: State = :blowing_through,
  hours: Hours = 8000.0,
  repair_cost: Money? = 400,
  duty: Duty = :drip,
) -> Trap {
  Trap {
    tag,
    area,
    state,
    inlet: Pressure.bar_gauge(7.0),
    return_line: Pressure.bar_gauge(0.5),
    hours_per_year: hours,
    orifice: Orifice.millimeters(3.0),
    connection: :dn15,
    duty,
    repair_cost,
  }
}

// Forgets the trap's orifice, and assumes one. The guess for DN15 is the 3 mm that D-1 has.
fn with_guess(trap: Trap, connection: Connection? = :dn15) -> Trap {
  assume_nominal_orifice(Trap { ..trap, orifice: none, connection })
}

fn swapped(trap: Trap) -> Trap {
  Trap { ..trap, inlet: trap.return_line, return_line: trap.inlet }
}

// Gives each record its own tag, so that each is a different trap.
fn numbered(traps: [Trap]) -> List<Trap> {
  List.filled_by(traps.size, at => Trap { ..traps[at], tag: "T-{at + 1}" })
}

fn pressure(pascals: Int) -> Pressure { Pressure.bar_absolute(F64(pascals) / 1e5) }

// D-1's year, as two records.
fn winter() -> Trap { sample(hours: 5000.0) }

fn summer() -> Trap { sample(state: :leaking, hours: 3000.0) }

// Drawn traps.

type Area = north | south | yard

// Makes a drawn trap one that isn't refused, so that no run is wasted.
fn usable(drawn: Trap, orifice: Orifice) -> Trap {
  trap = fitted(drawn, orifice)
  if trap.inlet.pascals >= trap.return_line.pascals { trap } else { swapped(trap) }
}

// Gives the trap this orifice, and a connection that agrees with it.
fn fitted(trap: Trap, orifice: Orifice) -> Trap {
  if orifice.is_assumed {
    return Trap { ..trap, orifice, connection: orifice.assumed_for }
  }

  fits = trap.connection is some(connection) and orifice.diameter < width(connection)
  Trap { ..trap, orifice, connection: if fits { trap.connection } else { none } }
}

// Reading results.

// What a report would print for the trap, which is its estimate or its refusal.
fn printed(trap: Trap) -> Text {
  found = estimate(trap, gas_fired) catch refusal { return "{refusal}" }
  "{found}"
}

type Call = survey | plan

// Returns the call's printed refusal of these records, or "accepted".
fn verdict(call: Call, traps: [Trap]) -> Text {
  match call {
    :survey => _ = survey(traps, gas_fired) catch refusal { return "{refusal}" }
    :plan => _ = plan(traps, gas_fired) catch refusal { return "{refusal}" }
  }

  "accepted"
}

const over_a_year = "trap D-1 has more hours than a year"
const no_tag = "a trap has no tag"

fn spelled_two_ways(tag: Str) -> Text { "trap {tag} has a tag or area that's spelled two ways" }

fn listed(traps: [Trap], plant: Plant = gas_fired) -> List<AreaShare> {
  survey(numbered(traps), plant).worst_first()
}

fn printed_list(traps: [Trap], plant: Plant = gas_fired) -> List<Text> {
  listed(traps, plant).map(area => "{area}")
}

fn repair_of(trap: Trap) -> Repair { plan([trap], gas_fired).repairs[0] }

fn printed_cost(saving: Estimate) -> Text { saving.loss.cost.to_fixed(2) }

fn parts(loss: Loss) -> [F64; 4] { [loss.live_kg, loss.flash_kg, loss.energy_gj, loss.cost] }

// Checking them.

fn is_near(value: F64, expected: F64) -> Bool { (value - expected).abs() <= 0.002 * expected }

// The two differ only by rounding. Floats have fewer digits below 1e-308, which drawn hours reach.
fn agrees(value: F64, expected: F64) -> Bool {
  (value - expected).abs() <= 1e-14 * expected + 1e-300
}

// What these traps lose together, added up a part at a time.
fn plain_loss(traps: [Trap], plant: Plant) -> Estimate {
  losses = traps.map(trap => estimate(trap, plant).loss)
  Estimate {
    loss: Loss {
      live_kg: losses.sum(loss => loss.live_kg),
      flash_kg: losses.sum(loss => loss.flash_kg),
      energy_gj: losses.sum(loss => loss.energy_gj),
      cost: losses.sum(loss => loss.cost),
    },
    is_assumed: traps.any(trap => trap.orifice?.is_assumed == true),
  }
}

fn plain_payback(repair: Repair) -> F64 {
  saved = repair.saving.loss.cost
  if saved > 0.0 { 12.0 * F64(repair.cost) / saved } else { F64.infinity() }
}

// The ranges of what an auditor records.

test "a leap year and a condensing boiler are accepted, and numbers in the wrong unit aren't" {
  expect Hours.of(8784.0) is not none and Hours.of(8785.0) is none and Hours.of(-1.0) is none
  expect Efficiency.of(1.08) is not none and Efficiency.of(80.0) is none
  expect KjPerKg.of(2700.0) is not none and KjPerKg.of(2_700_000.0) is none
  expect Price.of(0.0) is not none and Price.of(-1.0) is none
}

test "an efficiency, a fuel price or a number of hours that's just past its range is out of it" {
  expect Efficiency.of(0.0099) is none and Efficiency.of(1.2001) is none
  expect Price.of(1e15) is not none and Price.of(1e15 + 1.0) is none
  expect Hours.of(8784.001) is none
}

test "an efficiency at either end of its range is accepted, and priced" {
  (efficiency, cost) = each((0.01, "586411.21"), (1.2, "4886.76"))
  plant = Plant { ..gas_fired, boiler_efficiency: try Efficiency.of(efficiency) }
  expect estimate(sample(), plant).loss.cost.to_fixed(2) == cost
}

test "a steam heat outside 1500 to 4000 kJ/kg is out of range, however slightly" {
  heat = each(2.7, 1160.0, 1499.9, 1500.0.nextafter(0.0), 4000.0.nextafter(5000.0), 4000.1)
  expect KjPerKg.of(heat) is none
}

test "a steam heat at either end of its range is accepted, and priced" {
  (heat, cost) = each((1500.0, "4072.30"), (4000.0, "10859.47"))
  plant = Plant { ..gas_fired, steam_kj_per_kg: try KjPerKg.of(heat) }
  expect estimate(sample(), plant).loss.cost.to_fixed(2) == cost
}

// In kJ/kg, from saturated steam on hot feedwater to superheated steam on cold make-up water.
type BoilerHeat = F64 where 1500.0 <= it <= 3450.0

table HeatUnit  | kj_per_kg: F64 {
  j_per_kg      | 0.001
  btu_per_lb    | 2.326
  kwh_per_tonne | 3.6
  kcal_per_kg   | 4.1868
  mj_per_kg     | 1000.0
  kwh_per_kg    | 3600.0
}

test "a boiler's steam heat is in range in kJ/kg, and in no other usual unit" (heat: BoilerHeat) {
  expect KjPerKg.of(heat) is not none
  expect KjPerKg.of(heat / each(HeatUnit.all).kj_per_kg) is none
}

test "money is a whole number from 0 to a trillion" {
  expect Money.of(each(0, 1_000_000_000_000)) is not none
  expect Money.of(each(-1, 1_000_000_000_001)) is none
}
