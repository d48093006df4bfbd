// A saving of this much money a year.
fn worth(cost: F64) -> Estimate {
  Estimate { loss: Loss { ..no_loss, cost }, is_assumed: false }
}

// Savings.

test "a repair saves a trap's live steam, and none of its flash steam" {
  trap = sample()
  expect printed_cost(estimate(trap, gas_fired)) == "7330.14"
  expect "{repair_of(trap).saving}" == "157642 kg live, 0 kg flash, 425.6 GJ, cost 5320.41"
  expect printed_cost(repair_of(Trap { ..trap, duty: :process }).saving) == "3420.26"
  expect repair_of(Trap { ..trap, state: :plugged }).saving.loss == no_loss
}

test "an open trap with no pressure difference saves nothing, isn't plugged, and is deferred" {
  repair = repair_of(Trap { ..sample(), return_line: Pressure.bar_gauge(7.0) })
  expect "{repair}" == "D-1: repair 400, saves 0.00 a year, never pays back"
  expect not repair.is_plugged and not repair.is_chosen
}

test "a plan counts a whole leap year for each trap" {
  expect plan([winter(), Trap { ..winter(), hours_per_year: 3784.0 }], gas_fired).repairs
      is [repair]
    and printed_cost(repair.saving) == "5841.81"

  trap = sample()
  expect plan([trap, Trap { ..trap, area: "Presses" }], gas_fired).total.spend == 800
}

test "any repair saves no more than its records lose, at any plant" (
  drawn: List<(Trap, Orifice)>,
  repair_cost: Money,
  plant: Plant,
) {
  traps = drawn.map(((trap, orifice)) => Trap {
    ..usable(trap, orifice),
    tag: "D-1",
    area: "Dryers",
    hours_per_year: trap.hours_per_year / F64(drawn.size),
    repair_cost,
  })

  lost = survey(traps, plant).total.loss
  planned = plan(traps, plant)
  for repair in planned.repairs {
    expect parts(lost - repair.saving.loss).all(part => part >= 0.0)
    expect "{repair}".ends_with(" (orifice assumed)") == planned.is_assumed

    saved = repair.saving.loss.cost
    expect "{repair}".contains("saves 0.00 a") == (saved == 0.0)
    expect "{repair}".contains("never pays back") == (plain_payback(repair) > 1200.0)
  }

  expect parts(planned.total.saving.loss + planned.total.deferred_saving.loss)
    .all(part => part.is_finite())
}

// Paybacks.

test "1200 months is the longest payback" {
  expect payback(400, worth(4.0)) == 1200.0
  expect payback(400, worth(4.0.nextafter(0.0))) is none
  expect payback(1_000_000_000_000, worth(5e-324)) is none
}

test "nothing pays back if fuel is free, not even a free repair" {
  free_fuel = Plant { ..gas_fired, fuel_price_per_gj: 0.0 }
  expect plan([sample("A", repair_cost: each(0, 400))], free_fuel).repairs[0].payback_months()
    is none
}

test "a spend that's too large for an Int still has a payback" {
  spend: i128 = 10_000_000 * i128(1_000_000_000_000)
  expect payback(spend, worth(1e19)) == 12.0
}

// Which records make one repair.

test "records with the same tag and area are one repair" {
  expect plan([winter(), summer()], gas_fired).repairs is [repair]
    and repair.cost == 400
    and printed_cost(repair.saving) == "3824.04"
    and repair.payback_months()?.to_fixed(1) == "1.3"
}

test "records are two repairs unless both their tags and their areas match exactly" {
  (tag, area) = each(("D-1", "Yard"), ("D-2", "Dryers"), ("D-1", "Dryer"), ("D-1D", "ryers"))
  other = Trap { ..summer(), tag, area, repair_cost: 450 }
  expect plan([winter(), other], gas_fired).repairs.map(repair => repair.cost) == [400, 450]
}

test "a repair keeps its tag and area just as they're written" {
  repair = repair_of(sample(" D-1 ", area: ""))
  expect "{repair}" == " D-1 : repair 400, saves 5320.41 a year, pays back in 0.9 months"
  expect repair.area == ""
}

test "a repair is flagged if any of its records has an assumed orifice, even a plugged one" {
  guessed = with_guess(Trap { ..summer(), state: each(State.all) })
  measured = Trap { ..winter(), hours_per_year: 2500.0 }
  expect plan([measured, guessed, measured], gas_fired).repairs[0].saving.is_assumed
  expect not repair_of(winter()).saving.is_assumed
}

// Refusals.

test "only a plan needs repair costs" {
  trap = sample("X", state: each(State.all), repair_cost: none)
  expect verdict(:plan, [trap]) == "trap X has no repair cost"
  expect survey([trap], gas_fired).total == estimate(trap, gas_fired)
  expect survey([winter(), Trap { ..summer(), repair_cost: 450 }], gas_fired).traps.size == 2
}

test "a plan is refused at the first record whose repair cost is missing or different" {
  dearer = Trap { ..summer(), repair_cost: 450 }
  expect verdict(:plan, [winter(), dearer]) == "trap D-1 has two different repair costs"
  expect verdict(:plan, [winter(), dearer, sample("X", repair_cost: none)])
    == "trap D-1 has two different repair costs"
  expect verdict(:plan, [winter(), sample("X", repair_cost: none), dearer])
    == "trap X has no repair cost"
  expect verdict(:plan, [winter(), Trap { ..summer(), repair_cost: none }])
    == "trap D-1 has no repair cost"
}

test "a plan gets its survey's refusal before any for a repair cost" {
  expect verdict(:plan, [sample("X", repair_cost: none), Trap { ..sample("Y"), orifice: none }])
    == "trap Y has an orifice of unknown size"
}

test "a plan is refused for a trap's hours or a missing tag, before any repair cost" {
  trap = sample()
  last = Trap { ..trap, hours_per_year: 3785.0, state: each(State.all) }
  expect verdict(:plan, [trap, trap]) == over_a_year
  expect verdict(:plan, [winter(), last]) == over_a_year
  expect verdict(:plan, [sample("X", repair_cost: none), trap, trap]) == over_a_year
  expect verdict(:plan, [sample("")]) == no_tag and verdict(:plan, [sample("  ")]) == no_tag
}

test "a plan is refused if one trap's seasons spell its tag or its area two ways" {
  expect verdict(:plan, [winter(), Trap { ..summer(), area: "Dryers " }]) == spelled_two_ways("D-1")
  expect verdict(:plan, [winter(), Trap { ..summer(), tag: "d-1" }]) == spelled_two_ways("d-1")
}
