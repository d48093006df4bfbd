// Estimates a list of traps, and totals them by area.

part of traploss

pub type Survey {
  pub readonly traps: List<Estimate>,       // One for each trap, in the order given.
  pub readonly areas: Map<Text, Estimate>,  // In the order that they first appear.
  pub readonly total: Estimate,
}
  // So an area's share of the total is always a number from 0 to 100.
  claim is_within_total_limits(@total.loss)
  claim every _, area in @areas { is_at_most(area.loss, @total.loss) }

// Estimates every trap, and totals them. It fails at the first trap that's refused, since totals
// that left one out would understate the loss. If none is, it fails at the first record that would
// get a trap or an area miscounted.
pub fn survey(traps: [Trap], plant: Plant) -> Survey fails Refusal {
  claim fails
    == (traps.any(trap => trap.refusal() is not none)
      or not passes_before(traps.size, traps, record_fault))
  claim if fails Refusal(refusal) {
    if traps.first_where(trap => trap.refusal() is not none) is some(first) {
      is_refusal_of(refusal, first)
    } else {
      is_first_fault(refusal, traps, record_fault)
    }
  }

  // No trap is counted for more than a year, and every trap has a tag to tell it from the others.
  claim if succeeds {
    every trap in traps { hours_for(trap.id(), traps) < past_a_year }
  }

  claim if succeeds { not traps.any(has_no_tag) }

  // No area, and no trap in an area, is split between two spellings.
  claim if succeeds {
    every a in traps {
      every b in traps { not ids_clash(a.id(), b.id()) }
    }
  }

  claim if succeeds {
    result.traps.size == traps.size
      and every i, trap in traps { identical(result.traps[i], estimate(trap, plant)) }
  }

  claim if succeeds { result.total.is_assumed == traps.any(has_assumed_orifice) }
  claim if succeeds {
    every name, area in result.areas {
      area.is_assumed == traps.any(trap => trap.area == name and has_assumed_orifice(trap))
    }
  }

  claim if succeeds {
    every name: Text {
      result.areas.has(name) == traps.any(trap => trap.area == name)
    }
  }

  claim if succeeds { identical(result.total, sum_of(:all, traps, result.traps)) }
  claim if succeeds {
    every name, area in result.areas { identical(area, sum_of(:area(name), traps, result.traps)) }
  }

  var estimates = List<Estimate>(), areas = Map<Text, Estimate>(), total = Estimate.zero()
  for at, trap in traps {
    invariant estimates.size == at and every i in 0..at {
      traps[i].refusal() is none and identical(estimates[i], estimate(traps[i], plant))
    }

    invariant total.is_assumed == traps[..at].any(has_assumed_orifice)
    invariant every name: Text {
      areas.has(name) == traps[..at].any(each => each.area == name)
    }

    invariant every name: Text {
      (areas.get(name) else Estimate.zero()).is_assumed
        == traps[..at].any(each => each.area == name and has_assumed_orifice(each))
    }

    invariant identical(total, sum_of(:all, traps, estimates))
    invariant every name: Text {
      identical(areas.get(name) else Estimate.zero(), sum_of(:area(name), traps, estimates))
    }

    invariant is_within_total_limits(total.loss)
    invariant every _, area in areas { is_at_most(area.loss, total.loss) }

    found = estimate(trap, plant)
    estimates.push(found)
    edit area = areas.get_or_insert(trap.area, Estimate.zero())
    proof plus_covers(total, found)
    proof plus_never_rises(total, found, area, found)
    area = area.plus(found)
    total = total.plus(found)
  }

  check_records(traps)
  Survey { traps: estimates, areas, total }
}
