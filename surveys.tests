// Totals.

test "a survey of no traps loses nothing" {
  found = survey([], gas_fired)
  expect found.areas.is_empty() and found.total == Estimate { loss: no_loss, is_assumed: false }
}

test "areas keep their exact names, in the order that they first appear" {
  names: List<Text> = ["Yard", "dryer", "Dryers", "Presses ", ""]
  traps = (names + names.reversed()).map(area => sample(area: area))
  found = survey(numbered(traps), gas_fired)
  expect found.areas.keys() == names
  expect found.areas.all((_, area) => area.loss == found.traps[0].loss * 2)
}

test "an assumed orifice flags its own area and the total, and no other area" {
  traps = [
    sample(),
    with_guess(sample(area: "Boiler house", state: :plugged)),
    sample(),
    sample(area: "Boiler house"),
  ]

  found = survey(numbered(traps), gas_fired)
  one = estimate(sample(), gas_fired).loss
  expect found.traps.map(trap => trap.is_assumed) == [false, true, false, false]
  expect found.areas.keys() == ["Dryers", "Boiler house"]
  expect found.areas["Dryers"] == Estimate { loss: one * 2, is_assumed: false }
  expect found.areas["Boiler house"] == Estimate { loss: one, is_assumed: true }
  expect found.total == Estimate { loss: one * 3, is_assumed: true }
}

test "easing one trap's pressures lowers its area's total and the survey's, and no other" {
  traps = numbered([sample(), sample(area: "Yard"), sample()])
  eased = Trap { ..traps[2], inlet: Pressure.bar_gauge(6.0), return_line: Pressure.bar_gauge(1.0) }
  before = survey(traps, gas_fired)
  after = survey([traps[0], traps[1], eased], gas_fired)
  expect parts(before.total.loss - after.total.loss).all(part => part > 0.0)
  expect parts(before.areas["Dryers"].loss - after.areas["Dryers"].loss).all(part => part > 0.0)
  expect after.areas["Yard"] == before.areas["Yard"]
}

test "a large survey of the costliest traps there can be still adds up" {
  plant = Plant { steam_kj_per_kg: 4000.0, boiler_efficiency: 0.01, fuel_price_per_gj: 1e15 }
  trap = Trap {
    ..sample(hours: 8784.0),
    inlet: pressure(21_800_000),
    return_line: pressure(612),
    orifice: Orifice.millimeters(1000.0),
    connection: none,
  }

  traps = List.filled_by(10_000, i => Trap { ..trap, area: "Line {i % 100}" })
  found = survey(numbered(traps), plant)
  one = estimate(trap, plant).loss
  expect found.traps.size == 10_000 and found.areas.size == 100
  expect is_near(found.total.loss.cost, 10_000.0 * one.cost)
  expect found.areas.all((_, area) => is_near(area.loss.cost, 100.0 * one.cost))
}

test "totals match adding up each area's traps" (drawn: List<(Trap, Area, Orifice)>, plant: Plant) {
  traps = drawn
    .map(((trap, area, orifice)) => Trap { ..fitted(trap, orifice), area: area.name })
    .filter(trap => trap.refusal() is none)

  found = survey(numbered(traps), plant)
  expect found.traps == traps.map(trap => estimate(trap, plant))
  expect found.total == plain_loss(traps, plant)
  for area in Area.all {
    inside = traps.filter(trap => trap.area == area.name)
    expect found.areas.has(area.name) == not inside.is_empty()
    if found.areas.get(area.name) is some(total) { expect total == plain_loss(inside, plant) }
  }
}

// Traps that can't be estimated.

test "a survey is refused for its first trap that can't be estimated" {
  traps = [
    sample(),
    Trap { ..sample("T-2"), orifice: none },
    Trap { ..sample("T-3"), orifice: none },
  ]
  expect survey(traps, gas_fired) fails Refusal { tag: "T-2", reason: :unknown_orifice }
}

test "a survey is refused for a wide orifice that comes before an unknown one" {
  traps = [
    sample("A"),
    Trap { ..sample("B"), orifice: Orifice.millimeters(20.0), connection: :dn20 },
    Trap { ..sample("C"), orifice: none },
  ]

  expect survey(traps, gas_fired) fails refusal
    and "{refusal}" == "trap B has an orifice at least as wide as its connection"
}
