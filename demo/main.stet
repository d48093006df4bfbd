// A small audit of a paper mill. One trap's orifice is unknown, so the survey is refused until the
// program chooses to assume a size for it. It then shows where the loss is, and plans the repairs.
import traploss { Orifice, Plant, Pressure, Totals, Trap }

const mill = Plant { steam_kj_per_kg: 2700.0, boiler_efficiency: 0.8, fuel_price_per_gj: 10.0 }
const budget = 1000

fn surveyed_traps() -> List<Trap> {
  dryer = Trap {
    tag: "D-1",
    area: "Dryers",
    state: :blowing_through,
    inlet: Pressure.bar_gauge(7.0),
    return_line: Pressure.bar_gauge(0.5),
    hours_per_year: 8000.0,
    orifice: Orifice.millimeters(3.0),
    repair_cost: 400,
  }

  tracer = Trap {
    tag: "T-1",
    area: "Tank farm",
    state: :leaking,
    inlet: Pressure.psi_gauge(50.0),
    return_line: Pressure.psi_gauge(0.0),
    hours_per_year: 4000.0,
    orifice: Orifice.inches(0.125),
    repair_cost: 150,
  }

  [
    dryer,
    Trap { ..dryer, tag: "D-2", state: :plugged },
    tracer,
    Trap { ..tracer, tag: "T-2", orifice: none, connection: :dn20, repair_cost: 250 },
  ]
}

fn print_report(traps: [Trap]) {
  survey = traploss.survey(traps, mill)
  for at, trap in traps { Console.print("{trap.tag}: {survey.traps[at]}") }
  for area, total in survey.areas { Console.print("{area}: {total}") }
  Console.print("Whole mill: {survey.total}")
  Console.print("Where the loss is")
  for area in survey.worst_first() { Console.print("{area}") }
  print_plan(traps)
}

fn print_plan(traps: [Trap]) {
  plan = traploss.plan(traps, mill, budget)
  Console.print("Plan for a budget of {budget}{flag(plan.is_assumed)}")
  for repair in plan.repairs {
    Console.print("{if repair.is_chosen { "Chosen" } else { "Deferred" }} {repair}")
  }

  for area, totals in plan.areas { print_totals(area, totals) }
  print_totals("Whole mill", plan.total)
}

// A guess in another area can change any of these figures, so each line has the totals' own flag.
fn print_totals(name: Str, totals: Totals) {
  payback = match totals.payback_months() {
    some(months) => "pays back in {months.to_fixed(1)} months"
    none => "never pays back"
  }

  label = "{name}{flag(totals.is_assumed)}"
  Console.print("{label}: spends {totals.spend}, {payback}, saves {totals.saving}")
  Console.print("{label}: defers {totals.deferred_saving}")
}

fn flag(is_assumed: Bool) -> Str {
  if is_assumed { " (orifice assumed)" } else { "" }
}

fn main() {
  traps = surveyed_traps()
  print_report(traps) catch refusal {
    Console.print("Refused: {refusal}. Assuming nominal sizes instead.")
    print_report(traps.map(trap => traploss.assume_nominal_orifice(trap)))
  }
}
