// Gathers each trap's records into one repair, and says what that saves.

part of traploss

// All the records of one trap, which is repaired and paid for once.
pub type Repair {
  pub readonly tag: Text,
  pub readonly area: Text,
  pub readonly first_record: Size,  // Its position in the survey.
  pub readonly is_plugged: Bool,    // For some hours, in any of its records.
  pub readonly cost: Money,
  pub readonly saving: Estimate,  // Its flag is the repair's.
  pub readonly is_chosen: Bool,   // It's deferred otherwise.
}

spec fn Repair.id(self) -> TrapId { TrapId { tag: @tag, area: @area } }

// Anything that would take longer than this never pays back.
pub type Months = F64 where 0.0 <= it <= 1200.0

// Returns none if the repair never pays back.
pub fn Repair.payback_months(self) -> Months? { payback(@cost, @saving) }

fn payback(spend: i128, saving: Estimate) -> Months? {
  claim if saving.loss.cost > 0.0 and 0.0 <= 12.0 * F64(spend) / saving.loss.cost <= 1200.0 {
    result is some(months) and months == 12.0 * F64(spend) / saving.loss.cost
  } else {
    result is none
  }

  if saving.loss.cost == 0.0 { return none }
  Months.of(12.0 * F64(spend) / saving.loss.cost)
}

// Returns each trap's repair, none of them chosen yet. `losses` has each record's estimate.
fn list_repairs(traps: [Trap], losses: [Estimate], plant: Plant) -> List<Repair> fails Refusal {
  proved require losses.size == traps.size,
    every i, each in losses {
      is_within_trap_limits(each.loss)
        and is_priced_for(each.loss, plant)
        and each.is_assumed == has_assumed_orifice(traps[i])
        and if traps[i].hours_per_year == 0.0 { is_nothing(each.loss) }
    }

  claim succeeds == passes_before(traps.size, traps, cost_fault)
  claim if fails Refusal(refusal) { is_first_fault(refusal, traps, cost_fault) }
  claim if succeeds {
    are_repairs_of(result, traps, losses, savings_of(losses, plant))
  }

  savings = savings_of(losses, plant)
  repairs = gather_repairs(traps, savings).values()
  prove every repair in repairs {
    is_live_part(repair.saving, sum_of(:trap(repair.id()), traps, losses))
  } by {
    sum_of_live_parts(repair.id(), traps, savings, losses)
  }

  prove every repair in repairs {
    is_in_service(repair.id(), traps) or repair.saving.loss.cost == 0.0
  } by {
    idle_traps_lose_nothing(repair.id(), traps, losses)
  }

  repairs
}

// A repaired trap still makes flash steam, so each record saves only its live steam.
fn savings_of(losses: [Estimate], plant: Plant) -> List<Estimate> {
  proved require every each in losses {
    is_within_trap_limits(each.loss) and is_priced_for(each.loss, plant)
  }

  claim result.size == losses.size and every i, saving in result {
    is_live_part(saving, losses[i]) and is_priced_for(saving.loss, plant)
  }

  losses.map(loss => loss.live_steam_alone(plant))
}

fn Estimate.live_steam_alone(self, plant: Plant) -> Estimate {
  proved require is_within_trap_limits(@loss), is_priced_for(@loss, plant)
  claim is_live_part(result, self) and is_priced_for(result.loss, plant)

  proof less_steam_costs_less(@loss.live_kg, @loss.flash_kg, @loss.live_kg, 0.0, plant)
  Estimate { loss: priced(@loss.live_kg, 0.0, plant), is_assumed: @is_assumed }
}

// Makes one repair for each tag and area, from the records and what each of them would save.
fn gather_repairs(traps: [Trap], savings: [Estimate]) -> Map<TrapId, Repair> fails Refusal {
  proved require savings.size == traps.size
  claim succeeds == passes_before(traps.size, traps, cost_fault)
  claim if fails Refusal(refusal) { is_first_fault(refusal, traps, cost_fault) }
  claim if succeeds { is_gathered_from(result, traps, savings) }

  var repairs = Map<TrapId, Repair>()
  for at, trap in traps {
    invariant passes_before(at, traps, cost_fault)
    invariant every i in 0..at { repairs.has(traps[i].id()) }
    invariant every key, repair in repairs {
      key == repair.id() and describes_its_records(repair, traps[..at])
    }

    invariant every id: TrapId {
      identical(
        repairs.get(id)?.saving else Estimate.zero(),
        sum_of(:trap(id), traps, savings[..at]),
      )
    }

    cost = trap.repair_cost else fail Refusal { tag: trap.tag, reason: :no_repair_cost }
    edit repair = repairs.get_or_insert(trap.id(), Repair {
      tag: trap.tag,
      area: trap.area,
      first_record: at,
      is_plugged: false,
      cost,
      saving: Estimate.zero(),
      is_chosen: false,
    })

    if repair.cost != cost { fail Refusal { tag: trap.tag, reason: :two_repair_costs } }

    // A trap that's out of service floods nothing.
    if trap.state is :plugged and trap.hours_per_year > 0.0 { repair.is_plugged = true }
    repair.saving = repair.saving.plus(savings[at])
  }

  repairs
}

// The claims above are written in these terms.

spec fn is_in_service(id: TrapId, traps: [Trap]) -> Bool {
  traps.any(trap => is_record_of(trap, id) and trap.hours_per_year > 0.0)
}

// All that's known of a survey's repairs, in any order, and whether or not they're chosen.
spec fn are_repairs_of(
  repairs: [Repair],
  traps: [Trap],
  losses: [Estimate],
  savings: [Estimate],
) -> Bool {
  opaque
  counts_each_once(repairs, traps)
    and describe_their_records(repairs, traps)
    and has_flags_of(repairs, traps)
    and save_their_live_steam(repairs, traps, losses, savings)
    and every repair in repairs {
      is_in_service(repair.id(), traps) or repair.saving.loss.cost == 0.0
    }
}

// Every record has a repair, and none has two.
spec fn counts_each_once(repairs: [Repair], traps: [Trap]) -> Bool {
  opaque
  repairs.all_distinct(repair => repair.id())
    and every trap in traps { repairs.any(repair => is_record_of(trap, repair.id())) }
}

// Says what's wrong with this record's repair cost, given the records before it.
spec fn cost_fault(trap: Trap, earlier: [Trap]) -> Reason? {
  if trap.repair_cost is none { return :no_repair_cost }
  differs = any other in earlier {
    is_record_of(other, trap.id()) and other.repair_cost != trap.repair_cost
  }

  if differs { :two_repair_costs } else { none }
}

spec fn describe_their_records(repairs: [Repair], traps: [Trap]) -> Bool {
  every repair in repairs { describes_its_records(repair, traps) }
}

// The repair has the place, the cost and the state that its records give it.
spec fn describes_its_records(repair: Repair, traps: [Trap]) -> Bool {
  repair.first_record < traps.size
    and is_record_of(traps[repair.first_record], repair.id())
    and (every at, trap in traps {
      if is_record_of(trap, repair.id()) {
        repair.first_record <= at and trap.repair_cost == repair.cost
      }
    })
    and repair.is_plugged
      == traps.any(trap => is_record_of(trap, repair.id()) and is_flooding(trap))
}

spec fn is_flooding(trap: Trap) -> Bool { trap.state is :plugged and trap.hours_per_year > 0.0 }

spec fn has_flags_of(repairs: [Repair], traps: [Trap]) -> Bool {
  every repair in repairs {
    repair.saving.is_assumed
      == traps.any(trap => is_record_of(trap, repair.id()) and has_assumed_orifice(trap))
  }
}

spec fn is_gathered_from(repairs: Map<TrapId, Repair>, traps: [Trap], savings: [Estimate]) -> Bool {
  (every trap in traps { repairs.has(trap.id()) }) and every key, repair in repairs {
    key == repair.id()
      and describes_its_records(repair, traps)
      and identical(repair.saving, sum_of(:trap(repair.id()), traps, savings))
  }
}

// Each repair saves all of its records' live steam, and never more of anything than they lose. Its
// energy and cost are those of that steam, added up record by record.
spec fn save_their_live_steam(
  repairs: [Repair],
  traps: [Trap],
  losses: [Estimate],
  savings: [Estimate],
) -> Bool {
  every repair in repairs {
    is_live_part(repair.saving, sum_of(:trap(repair.id()), traps, losses))
      and identical(repair.saving, sum_of(:trap(repair.id()), traps, savings))
  }
}

spec fn is_live_part(saving: Estimate, lost: Estimate) -> Bool {
  identical(saving.loss.live_kg, lost.loss.live_kg)
    and saving.loss.flash_kg == 0.0
    and is_at_most(saving.loss, lost.loss)
    and saving.is_assumed == lost.is_assumed
}
