// The method.

test "a blowing trap's year is as worked by hand" {
  loss = estimate(Trap { ..sample(), return_line: Pressure.bar_gauge(0.0) }, gas_fired).loss
  expect is_near(loss.live_kg, 157_640.0)  // 19.705 kg/h
  expect is_near(loss.flash_kg, 70_160.0)  // 8.77 kg/h
  expect is_near(loss.energy_gj, 615.1)
  expect is_near(loss.cost, 7688.0)
}

test "another plant's energy and cost are as worked by hand, from the same steam" {
  oil_fired = Plant { steam_kj_per_kg: 2350.0, boiler_efficiency: 0.65, fuel_price_per_gj: 23.0 }
  loss = estimate(Trap { ..sample(), return_line: Pressure.bar_gauge(0.0) }, oil_fired).loss
  expect is_near(loss.live_kg, 157_640.0) and is_near(loss.flash_kg, 70_160.0)
  expect is_near(loss.energy_gj, 535.3)  // 227.8 tonnes at 2.35 GJ each
  expect is_near(loss.cost, 18_942.0)    // 823.6 GJ of fuel
}

test "any trap's year at any plant follows the method in README.md" (
  drawn: Trap,
  orifice: Orifice,
  plant: Plant,
) {
  trap = usable(drawn, orifice)
  (inlet, return_line) = (trap.inlet.pascals, trap.return_line.pascals)
  hours = match trap.state {
    :blowing_through => trap.hours_per_year
    :leaking => trap.hours_per_year / 4.0
    :plugged => 0.0
  }

  live_kg = hours * flow.live_steam(trap.duty, orifice.diameter, inlet, return_line)
  flash_kg = hours * flow.flash_steam(trap.duty, orifice.diameter, inlet, return_line)
  energy_gj = (live_kg / 1000.0 + flash_kg / 1000.0) * (plant.steam_kj_per_kg / 1000.0)
  cost = plant.fuel_price_per_gj / plant.boiler_efficiency * energy_gj

  loss = estimate(trap, plant).loss
  expect agrees(loss.live_kg, live_kg) and agrees(loss.flash_kg, flash_kg)
  expect agrees(loss.energy_gj, energy_gj) and agrees(loss.cost, cost)
}

// What a trap's state, hours, orifice and duty do to its loss.

test "a leaking trap loses a quarter of what a blowing one does" {
  blowing = estimate(sample(), gas_fired).loss
  expect estimate(sample(state: :leaking), gas_fired).loss == blowing / 4
}

test "a plugged trap loses nothing, whatever its pressures" {
  return_line = Pressure.bar_gauge(each(0.0, 7.0, 9.0))
  expect estimate(Trap { ..sample(state: :plugged), return_line }, gas_fired).loss == no_loss
}

test "loss goes by the hours, and by the orifice's area" {
  trap = sample()
  loss = estimate(trap, gas_fired).loss
  expect estimate(Trap { ..trap, hours_per_year: 4000.0 }, gas_fired).loss == loss / 2
  expect estimate(Trap { ..trap, hours_per_year: 0.0 }, gas_fired).loss == no_loss
  expect estimate(Trap { ..trap, orifice: Orifice.millimeters(6.0) }, gas_fired).loss == loss * 4
}

test "a trap is a drip trap unless it's recorded as a process trap" {
  // This is written out, since `sample` sets every field that has a default.
  trap = Trap {
    tag: "D-1",
    area: "Dryers",
    state: :blowing_through,
    inlet: Pressure.bar_gauge(7.0),
    return_line: Pressure.bar_gauge(0.5),
    hours_per_year: 8000.0,
    orifice: Orifice.millimeters(3.0),
  }

  expect trap.connection is none and trap.repair_cost is none
  expect printed(trap) == "157642 kg live, 59548 kg flash, 586.4 GJ, cost 7330.14"
  expect printed(sample(duty: :process))
    == "101341 kg live, 102082 kg flash, 549.2 GJ, cost 6865.52"
  expect printed(sample(state: :plugged, duty: :process))
    == "0 kg live, 0 kg flash, 0.0 GJ, cost 0.00"
}

test "any process trap loses 9/14 of a drip trap's live steam, and 12/7 of its flash steam" (
  drawn: Trap,
  orifice: Orifice,
) {
  trap = usable(drawn, orifice)
  drip = estimate(Trap { ..trap, duty: :drip }, gas_fired).loss
  process = estimate(Trap { ..trap, duty: :process }, gas_fired).loss
  expect agrees(process.live_kg, drip.live_kg * 9.0 / 14.0)
  expect agrees(process.flash_kg, drip.flash_kg * 12.0 / 7.0)
}

// What its pressures do.

test "nothing is lost without a pressure difference" {
  trap = Trap { ..sample(), return_line: Pressure.bar_gauge(7.0) }
  expect estimate(trap, gas_fired).loss == no_loss
}

test "a trap that loses live steam across a few pascals loses flash steam too" {
  (inlet, return_line) = each((801_326, 801_325), (10_000_010, 10_000_000))
  trap = Trap { ..sample(), inlet: pressure(inlet), return_line: pressure(return_line) }
  expect "{estimate(trap, gas_fired)}".contains(" kg live, <1 kg flash")
  expect estimate(trap, gas_fired).loss.flash_kg > 0.0
}

test "a smaller pressure difference at a higher inlet pressure can lose more" {
  (inlet, return_line) = (Pressure.bar_gauge(20.0), Pressure.bar_gauge(15.0))
  trap = Trap { ..sample(), inlet, return_line }
  expect printed(trap) == "309082 kg live, 31332 kg flash, 919.1 GJ, cost 11488.98"
  expect estimate(trap, gas_fired).loss.cost > estimate(sample(), gas_fired).loss.cost
}

// Rounding is likeliest to show in a step of one pascal, at a row of the steam table or where the
// flow chokes.
test "no loss rises as the pressures close in, a pascal at a time" {
  (inlet, return_line) =
    each((801_325, 101_325), (801_325, 400_000), (801_325, 740_000), (21_800_000, 21_798_000))
  var trap = Trap { ..sample(), inlet: pressure(inlet), return_line: pressure(return_line) }
  for step in 0..2000 {
    before = estimate(trap, gas_fired).loss
    if step % 2 == 0 {
      trap.inlet = pressure(trap.inlet.pascals - 1)
    } else {
      trap.return_line = pressure(trap.return_line.pascals + 1)
    }

    saved = before - estimate(trap, gas_fired).loss
    expect parts(saved).all(part => part >= 0.0)
  }
}
