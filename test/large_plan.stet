// Plans 100,000 of the dearest repairs there can be, with a budget and without one.
import traploss { Plant, Trap }
import ./large_survey { numbered_trap }

const count = 100_000
const trillion = 1_000_000_000_000

// Fuel is dear enough here for every one of them to pay back.
const plant = Plant { steam_kj_per_kg: 2700.0, boiler_efficiency: 0.8, fuel_price_per_gj: 1e12 }

fn main() -> u8 {
  traps = List.filled_by(count, number => Trap {
    ..numbered_trap(number, "Line {number % 1000}"),
    duty: if number % 3 == 0 { :process } else { :drip },
    repair_cost: trillion,
  })

  start = Clock.monotonic()
  whole = traploss.plan(traps, plant)
  took = Clock.monotonic() - start
  limited = traploss.plan(traps, plant, trillion)

  Console.print("planned {whole.repairs.size} repairs in {took}")
  is_right = whole.repairs.size == count
    and whole.areas.size == 1000
    and whole.total.spend == count * trillion
    and limited.total.spend == trillion

  // The aim is a second. This leaves room for a busy machine, and still catches a quadratic plan.
  if is_right and took < 5s { 0 } else { 1 }
}
