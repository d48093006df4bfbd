// Estimates.

test "a printed estimate shows its flag, even when the loss is zero" {
  nothing = "0 kg live, 0 kg flash, 0.0 GJ, cost 0.00"
  expect "{estimate(sample(state: :plugged), gas_fired)}" == nothing

  plugged = with_guess(sample(state: :plugged))
  expect "{estimate(plugged, gas_fired)}" == "{nothing} (orifice assumed)"
}

test "a small loss doesn't print like a plugged trap's" {
  trap = Trap { ..sample(state: :leaking, hours: 1.0), orifice: Orifice.millimeters(0.4) }

  expect "{estimate(trap, gas_fired)}" == "<1 kg live, <1 kg flash, <0.1 GJ, cost <0.01"
}

test "a figure is rounded as usual from half of its last digit" {
  loss = Loss { live_kg: 0.5, flash_kg: 0.499, energy_gj: 0.05, cost: 0.005 }
  expect "{Estimate { loss, is_assumed: false }}" == "1 kg live, <1 kg flash, 0.1 GJ, cost 0.01"
}

test "any estimate prints its flag, and prints zero only for no loss" (
  drawn: Trap,
  orifice: Orifice,
  plant: Plant,
) {
  found = estimate(usable(drawn, orifice), plant)
  text = "{found}"
  expect text.ends_with(" (orifice assumed)") == orifice.is_assumed
  expect text.starts_with("0 kg live") == (found.loss.live_kg == 0.0)
  expect text.contains(", 0 kg flash") == (found.loss.flash_kg == 0.0)
  expect text.contains(", 0.0 GJ") == (found.loss.energy_gj == 0.0)
  expect text.contains("cost 0.00") == (found.loss.cost == 0.0)
}

// Shares.

test "an area prints its energy, its cost and its share" {
  traps = [sample(area: "Tank farm", state: :leaking), sample()]
  expect printed_list(traps) == [
    "Dryers: 586.4 GJ, cost 7330.14, 80.0% of the loss",
    "Tank farm: 146.6 GJ, cost 1832.54, 20.0% of the loss",
  ]

  expect printed_list(traps, Plant { ..gas_fired, fuel_price_per_gj: 0.0 }) == [
    "Dryers: 586.4 GJ, cost 0.00, 80.0% of the loss",
    "Tank farm: 146.6 GJ, cost 0.00, 20.0% of the loss",
  ]
}

test "an area's traps are printed together, and an area that loses nothing is printed too" {
  traps = [
    sample(area: "Boiler house", state: :plugged),
    sample(state: :leaking),
    sample(area: "Presses", hours: 6000.0),
    sample(state: :leaking),
  ]

  expect printed_list(traps) == [
    "Presses: 439.8 GJ, cost 5497.61, 60.0% of the loss",
    "Dryers: 293.2 GJ, cost 3665.07, 40.0% of the loss",
    "Boiler house: 0.0 GJ, cost 0.00, 0.0% of the loss",
  ]

  expect printed_list([sample(area: "Tank farm", state: :plugged), sample(state: :plugged)]) == [
    "Tank farm: 0.0 GJ, cost 0.00, 0.0% of the loss",
    "Dryers: 0.0 GJ, cost 0.00, 0.0% of the loss",
  ]
}

test "each share is rounded by itself" {
  thirds = printed_list([sample(area: "Presses"), sample(), sample(area: "Tank farm")])
  expect thirds.count(line => line.ends_with(", 33.3% of the loss")) == 3

  halves = printed_list([sample(), sample(area: "Presses", hours: 8001.0)])
  expect halves.count(line => line.ends_with(", 50.0% of the loss")) == 2
}

test "a small share, energy or cost doesn't print as zero" {
  expect printed_list([sample(area: "Lab", hours: 1.0), sample()]) == [
    "Dryers: 586.4 GJ, cost 7330.14, 100.0% of the loss",
    "Lab: 0.1 GJ, cost 0.92, <0.1% of the loss",
  ]

  expect printed_list([sample(area: "Lab", hours: 0.001)])
    == ["Lab: <0.1 GJ, cost <0.01, 100.0% of the loss"]
}

test "a measured area prints the flag too, if its share rests on another area's guess" {
  guess = with_guess(sample(area: "Tank farm", state: :leaking))
  expect printed_list([guess, sample()]) == [
    "Dryers: 586.4 GJ, cost 7330.14, 80.0% of the loss (orifice assumed)",
    "Tank farm: 146.6 GJ, cost 1832.54, 20.0% of the loss (orifice assumed)",
  ]
}

// Repairs.

test "a repair prints its cost, its saving and its payback" {
  trap = sample()
  expect "{repair_of(trap)}" == "D-1: repair 400, saves 5320.41 a year, pays back in 0.9 months"
  expect "{repair_of(Trap { ..trap, duty: :process })}"
    == "D-1: repair 400, saves 3420.26 a year, pays back in 1.4 months"
  expect "{repair_of(Trap { ..trap, state: :plugged })}"
    == "D-1: repair 400, saves 0.00 a year, never pays back"
  expect "{repair_of(sample("N", hours: 1.0))}"
    == "N: repair 400, saves 0.67 a year, never pays back"
}

test "a printed repair shows its flag, whether or not it pays back" {
  guess = with_guess(sample("G", area: "Tank farm", repair_cost: 2000), :dn20)
  expect "{repair_of(guess)}"
    == "G: repair 2000, saves 14778.90 a year, pays back in 1.6 months (orifice assumed)"
  expect "{repair_of(Trap { ..guess, state: :plugged })}"
    == "G: repair 2000, saves 0.00 a year, never pays back (orifice assumed)"
}

test "a small saving or payback doesn't print as zero" {
  expect "{repair_of(sample("A", repair_cost: 1))}".ends_with("pays back in <0.1 months")
  expect "{repair_of(sample("A", hours: 0.001, repair_cost: 0))}"
    == "A: repair 0, saves <0.01 a year, pays back in 0.0 months"
}
