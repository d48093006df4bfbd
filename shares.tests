fn names_of(areas: [AreaShare]) -> List<Text> { areas.map(area => area.name) }

// The order.

test "the worst area is listed first, and the survey's own totals keep their order" {
  found = survey([sample(area: "Tank farm", state: :leaking), sample()], gas_fired)
  [dryers, tank_farm] = found.worst_first() else panic("there are two areas")
  expect dryers.name == "Dryers" and dryers.total == found.areas["Dryers"]
  expect tank_farm.name == "Tank farm" and tank_farm.total == found.areas["Tank farm"]
  expect agrees(dryers.share, 80.0) and agrees(tank_farm.share, 20.0)
  expect found.areas.keys() == ["Tank farm", "Dryers"]
}

test "equal areas stay in the order that they first appear" {
  areas = listed([sample(area: "Presses"), sample(), sample(area: "Tank farm")])
  expect names_of(areas) == ["Presses", "Dryers", "Tank farm"]
  expect areas.all(area => agrees(area.share, 100.0 / 3.0))
}

test "areas are ordered by their unrounded energy" {
  areas = listed([sample(), sample(area: "Presses", hours: 8001.0)])
  expect names_of(areas) == ["Presses", "Dryers"]
  expect areas[0].share.to_fixed(4) == "50.0031"
}

test "an area that loses anything comes before one that doesn't, even if both shares are 0" {
  areas =
    listed([sample(area: "Yard", state: :plugged), sample(area: "Lab", hours: 1e-321), sample()])
  expect names_of(areas) == ["Dryers", "Lab", "Yard"]
  expect areas.map(area => area.share) == [100.0, 0.0, 0.0]
}

test "free fuel changes neither the order nor the shares" {
  traps = [sample(area: "Tank farm", state: :leaking), sample()]
  free = listed(traps, Plant { ..gas_fired, fuel_price_per_gj: 0.0 })
  expect names_of(free) == ["Dryers", "Tank farm"]
  expect free.map(area => area.share) == listed(traps).map(area => area.share)
}

// The shares and their flags.

test "a survey of no traps lists nothing" { expect listed([]).is_empty() }

test "a lone area's share is exactly 100, whatever it loses" {
  hours = each(1..=100)
  expect listed([sample(hours: F64(hours * 80))]) is [area] and area.share == 100.0
}

test "every share is 0 if the survey loses nothing" {
  areas = listed([sample(area: "Tank farm", state: :plugged), sample(state: :plugged)])
  expect names_of(areas) == ["Tank farm", "Dryers"]
  expect areas.all(area => area.share == 0.0)
}

test "an area that's misspelled by a letter is listed apart" {
  expect listed([sample(), sample(area: "Dryer")]).map(area => area.share) == [50.0, 50.0]
}

test "an assumed orifice flags every area's share, but only its own area's total" {
  guess = with_guess(sample(area: "Tank farm", state: each(State.leaking, State.plugged)))
  [dryers, tank_farm] = listed([guess, sample()]) else panic("there are two areas")
  expect dryers.is_assumed and not dryers.total.is_assumed
  expect tank_farm.is_assumed and tank_farm.total.is_assumed
  expect not listed([sample(area: "Tank farm", state: :leaking), sample()])
    .any(area => area.is_assumed)
}

// Drawn surveys.

// These have few sizes of loss, so that areas often tie.
type Line = Int where 1 <= it <= 6
data Visit { line: Line, state: State, is_guessed: Bool }

fn Visit.trap(self) -> Trap {
  trap = sample(area: "Line {@line}", state: @state)
  if @is_guessed { with_guess(trap) } else { trap }
}

// Picks the worst area that's left, again and again. A later one has to lose more to be picked.
fn plain_order(traps: [Trap]) -> List<Text> {
  var left = List<Text>(), names = List<Text>()
  for trap in traps { left.push_unique(trap.area) }
  while not left.is_empty() {
    energies = left.map(name => plain_area(name, traps).loss.energy_gj)
    var worst = 0
    for at, energy in energies {
      if energy > energies[worst] { worst = at }
    }

    names.push(left.remove(worst))
  }

  names
}

fn plain_area(name: Str, traps: [Trap]) -> Estimate {
  plain_loss(traps.filter(trap => trap.area == name), gas_fired)
}

test "any list matches one that's worked by hand" (visits: List<Visit>) {
  traps = visits.map(visit => visit.trap())
  areas = listed(traps)
  expect names_of(areas) == plain_order(traps)

  whole = plain_loss(traps, gas_fired).loss.energy_gj
  for area in areas {
    expect area.total == plain_area(area.name, traps)
    expect agrees(area.share * whole, 100.0 * area.total.loss.energy_gj)
    expect area.is_assumed == visits.any(visit => visit.is_guessed)
  }
}

test "any survey's shares fall, add up to 100 or are all 0, and print their flag" (
  drawn: List<(Trap, Area, Orifice)>,
  plant: Plant,
) {
  traps = drawn.map(((trap, area, orifice)) => Trap { ..usable(trap, orifice), area: area.name })
  found = survey(numbered(traps), plant)
  areas = found.worst_first()
  shares = areas.map(area => area.share)
  expect shares.reversed().is_sorted()
  expect agrees(
    shares.sum(share => share),
    if found.total.loss.energy_gj > 0.0 { 100.0 } else { 0.0 },
  )
  for area in areas {
    expect "{area}".ends_with(" (orifice assumed)") == found.total.is_assumed
    expect "{area}".contains(", 0.0% of the loss") == (area.share == 0.0)
  }
}
