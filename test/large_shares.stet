// Lists a survey of 100,000 areas, many of which tie.
import traploss { Plant }
import ./large_survey { numbered_trap }

const count = 100_000
const plant = Plant { steam_kj_per_kg: 2700.0, boiler_efficiency: 0.8, fuel_price_per_gj: 10.0 }

fn main() -> u8 {
  // The names sort in survey order.
  traps = List.filled_by(count, number => numbered_trap(number, "Line {number.zero_pad(8)}"))
  survey = traploss.survey(traps, plant)
  start = Clock.monotonic()
  areas = survey.worst_first()
  took = Clock.monotonic() - start

  Console.print("listed {areas.size} areas in {took}")
  is_right = areas.size == count
    and areas.map(area => (-area.share, area.name)).is_sorted()
    and (areas.sum(area => area.share) - 100.0).abs() < 1e-6

  // This leaves room for a busy machine, and still catches a quadratic sort.
  if is_right and took < 5s { 0 } else { 1 }
}
