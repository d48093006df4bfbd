// Lemmas about losses and their sums.

part of traploss

proof fn less_flow_loses_less(
  live: F64,
  flash: F64,
  less_live: F64,
  less_flash: F64,
  hours: F64,
  plant: Plant,
) {
  require 0.0 <= less_live <= live <= flow.most_flow, 0.0 <= less_flash <= flash <= flow.most_flow
  require 0.0 <= hours <= most_open_hours
  claim is_at_most(
    yearly_loss(less_live, less_flash, hours, plant),
    yearly_loss(live, flash, hours, plant),
  )

  // The year's steam is no more, and so nor is what it costs.
  floats.product_never_rises(live, less_live, hours)
  floats.product_never_rises(flash, less_flash, hours)
  less_steam_costs_less(live * hours, flash * hours, less_live * hours, less_flash * hours, plant)
}

proof fn less_steam_costs_less(
  live: F64,
  flash: F64,
  less_live: F64,
  less_flash: F64,
  plant: Plant,
) {
  require 0.0 <= less_live <= live <= most_trap_kg, 0.0 <= less_flash <= flash <= most_trap_kg
  claim is_at_most(priced(less_live, less_flash, plant), priced(live, flash, plant))

  // One step for each rounding keeps the search short, which matters to an importer, who gets no
  // saved proofs.
  floats.addition_never_rises(live, flash, less_live, less_flash)
  (kg, less_kg) = (live + flash, less_live + less_flash)
  floats.product_never_rises(kg, less_kg, plant.steam_kj_per_kg)
  (kj, less_kj) = (kg * plant.steam_kj_per_kg, less_kg * plant.steam_kj_per_kg)
  floats.quotient_never_rises(kj, less_kj, 1e6)
  floats.quotient_never_rises(kj / 1e6, less_kj / 1e6, plant.boiler_efficiency)
  floats.product_never_rises(
    kj / 1e6 / plant.boiler_efficiency,
    less_kj / 1e6 / plant.boiler_efficiency,
    plant.fuel_price_per_gj,
  )
}

proof fn plus_never_rises(a: Estimate, b: Estimate, less_a: Estimate, less_b: Estimate) {
  require is_at_most(less_a.loss, a.loss), is_at_most(less_b.loss, b.loss)
  claim is_at_most(less_a.plus(less_b).loss, a.plus(b).loss)

  // The same argument holds for each of the four parts.
  floats.addition_never_rises(
    a.loss.live_kg, b.loss.live_kg, less_a.loss.live_kg, less_b.loss.live_kg,
  )
  floats.addition_never_rises(
    a.loss.flash_kg, b.loss.flash_kg, less_a.loss.flash_kg, less_b.loss.flash_kg,
  )
  floats.addition_never_rises(
    a.loss.energy_gj, b.loss.energy_gj, less_a.loss.energy_gj, less_b.loss.energy_gj,
  )
  floats.addition_never_rises(a.loss.cost, b.loss.cost, less_a.loss.cost, less_b.loss.cost)
}

proof fn sum_never_rises(
  scope: Scope,
  traps: [Trap],
  eased: [Trap],
  before: [Estimate],
  after: [Estimate],
) {
  require eased.size == traps.size,
    every i in 0..traps.size { scope.has(eased[i]) == scope.has(traps[i]) }
  require after.size == before.size
  require every i in 0..before.size { is_at_most(after[i].loss, before[i].loss) }
  claim is_at_most(sum_of(scope, eased, after).loss, sum_of(scope, traps, before).loss)

  if before.size > 0 {
    last = before.size - 1
    sum_never_rises(scope, traps, eased, before[..last], after[..last])
    plus_never_rises(
      sum_of(scope, traps, before[..last]),
      before[last],
      sum_of(scope, eased, after[..last]),
      after[last],
    )
  }
}

proof fn plus_covers(total: Estimate, one: Estimate) {
  require is_within_total_limits(total.loss), is_within_trap_limits(one.loss)
  claim is_within_total_limits(total.plus(one).loss)
  claim is_at_most(total.loss, total.plus(one).loss) and is_at_most(one.loss, total.plus(one).loss)
}

proof fn sum_covers(scope: Scope, traps: [Trap], estimates: [Estimate]) {
  require estimates.size <= traps.size, every each in estimates { is_within_trap_limits(each.loss) }
  claim is_within_total_limits(sum_of(scope, traps, estimates).loss)
  claim every i, each in estimates {
    if scope.has(traps[i]) { is_at_most(each.loss, sum_of(scope, traps, estimates).loss) }
  }

  if estimates.size > 0 {
    last = estimates.size - 1
    sum_covers(scope, traps, estimates[..last])
    plus_covers(sum_of(scope, traps, estimates[..last]), estimates[last])
  }
}
