// General terms for claims. One that restates a part's own rule is at the end of that part.

part of traploss

spec fn is_nothing(loss: Loss) -> Bool {
  loss.live_kg == 0.0 and loss.flash_kg == 0.0 and loss.energy_gj == 0.0 and loss.cost == 0.0
}

spec fn is_at_most(loss: Loss, limit: Loss) -> Bool {
  loss.live_kg <= limit.live_kg
    and loss.flash_kg <= limit.flash_kg
    and loss.energy_gj <= limit.energy_gj
    and loss.cost <= limit.cost
}

// This is flow.most_flow for a whole year, rounded up.
const most_trap_kg = 1e13

// Every part is from zero to the most that a single trap could lose. The limits on energy and cost
// are those of that much steam at the costliest plant, rounded up.
spec fn is_within_trap_limits(loss: Loss) -> Bool {
  0.0 <= loss.live_kg <= most_trap_kg
    and 0.0 <= loss.flash_kg <= most_trap_kg
    and 0.0 <= loss.energy_gj <= 1e12
    and 0.0 <= loss.cost <= 1e30
}

// No survey comes near this limit. It holds for any number of traps because one trap's loss is too
// small to move a float of that size.
const most_total = 1e50

spec fn is_within_total_limits(loss: Loss) -> Bool {
  0.0 <= loss.live_kg <= most_total
    and 0.0 <= loss.flash_kg <= most_total
    and 0.0 <= loss.energy_gj <= most_total
    and 0.0 <= loss.cost <= most_total
}

// The energy is the heat that this plant put into the steam, and the cost buys the fuel that its
// boiler burns to make that heat.
spec fn is_priced_for(loss: Loss, plant: Plant) -> Bool {
  kilojoules = (loss.live_kg + loss.flash_kg) * plant.steam_kj_per_kg
  fuel_gj = loss.energy_gj / plant.boiler_efficiency
  loss.energy_gj == kilojoules / 1e6 and loss.cost == fuel_gj * plant.fuel_price_per_gj
}

spec fn has_assumed_orifice(trap: Trap) -> Bool {
  trap.orifice is some(orifice) and orifice.is_assumed
}

spec fn is_record_of(trap: Trap, id: TrapId) -> Bool { trap.tag == id.tag and trap.area == id.area }

// This repeats records.stet's `too_many_hours`, so that a slip there can't change the claims.
const past_a_year = 8785.0

// Adds up the hours of the records of this trap.
spec fn hours_for(id: TrapId, traps: [Trap]) -> F64 {
  last = traps.last() else return 0.0
  before = hours_for(id, traps[..traps.size - 1])
  if is_record_of(last, id) { before + last.hours_per_year } else { before }
}

// The names differ, but only in the case of A to Z, or in white space at either end.
spec fn names_clash(a: Text, b: Text) -> Bool {
  a != b and unicode.trim(a).lower_ascii() == unicode.trim(b).lower_ascii()
}

spec fn ids_clash(a: TrapId, b: TrapId) -> Bool {
  names_clash(a.area, b.area) or a.area == b.area and names_clash(a.tag, b.tag)
}

// `fault` says what's wrong with a record, given the records before it.
spec fn passes_before(end: Int, traps: [Trap], fault: fn(Trap, [Trap]) -> Reason?) -> Bool {
  every at, trap in traps {
    if at < end { fault(trap, traps[..at]) is none }
  }
}

spec fn is_first_fault(
  refusal: Refusal,
  traps: [Trap],
  fault: fn(Trap, [Trap]) -> Reason?,
) -> Bool {
  any at, trap in traps {
    passes_before(at, traps, fault)
      and refusal.tag == trap.tag
      and fault(trap, traps[..at]) == refusal.reason
  }
}

// The records that a sum covers.
spec type Scope = all | area(Text) | trap(TrapId)

spec fn Scope.has(self, trap: Trap) -> Bool {
  match self {
    :all => true
    :area(name) => trap.area == name
    :trap(id) => is_record_of(trap, id)
  }
}

// Adds up the estimates whose record, at the same position, is in the scope.
spec fn sum_of(scope: Scope, traps: [Trap], estimates: [Estimate]) -> Estimate {
  claim result.is_assumed == any at, each in estimates {
    each.is_assumed and traps.get(at) is some(trap) and scope.has(trap)
  }

  last = estimates.last() else return Estimate.zero()
  before = sum_of(scope, traps, estimates[..estimates.size - 1])
  if traps.get(estimates.size - 1) is some(trap) and scope.has(trap) {
    before.plus(last)
  } else {
    before
  }
}
