// Lists a survey of 100,000 areas, many of which tie.
import traploss { Orifice, Plant, Pressure, Trap }

const count = 100_000
const plant = Plant { steam_kj_per_kg: 2700.0, boiler_efficiency: 0.8, fuel_price_per_gj: 10.0 }

// The names sort in survey order.
fn numbered_trap(number: Int) -> Trap {
  Trap {
    tag: "T-{number}",
    area: "Line {number.zero_pad(8)}",
    state: if number % 10 == 0 { :plugged } else { :blowing_through },
    inlet: Pressure.bar_gauge(7.0),
    return_line: Pressure.bar_gauge(0.5),
    hours_per_year: F64(1000 + number * 7919 % 7000),
    orifice: Orifice.millimeters(3.0),
  }
}

fn main() -> u8 {
  survey = traploss.survey(List.filled_by(count, number => numbered_trap(number)), plant)
  start = Clock.monotonic()
  areas = survey.worst_first()
  took = Clock.monotonic() - start

  Console.print("listed {areas.size} areas in {took}")
  is_right = areas.size == count
    and areas.map(area => (-area.share, area.name)).is_sorted()
    and (areas.sum(area => area.share) - 100.0).abs() < 1e-6

  // This leaves room for a busy machine, and still catches a quadratic sort.
  if is_right and took < 5s { 0 } else { 1 }
}
