// Puts the repairs in order, chooses which to make, and totals them.

part of traploss

pub type Plan {
  pub readonly repairs: List<Repair>,
  pub readonly areas: Map<Text, Totals>,  // In the order that they first appear in the survey.
  pub readonly total: Totals,

  // A deferred trap's assumed orifice sets this too, since a guess can change what's chosen.
  pub readonly is_assumed: Bool,
}

// What an area's repairs come to, or a whole plan's. The spend and the saving are the chosen ones'.
pub type Totals {
  pub readonly spend: i128,  // With no budget, ten million repairs could overflow an Int.
  pub readonly saving: Estimate,
  pub readonly deferred_saving: Estimate,

  // With a budget, a guess in any area sets this, since it can change what's chosen in the others.
  pub readonly is_assumed: Bool,
}
  claim @spend >= 0

// Returns the chosen repairs' joint payback, or none if they never pay back.
pub fn Totals.payback_months(self) -> Months? { payback(@spend, @saving) }

// Returns every trap's repair, the most pressing first, and chooses those that the budget covers.
// It's refused as the survey would be, and otherwise at the first record whose repair cost is
// missing, or isn't the one that its trap already has.
pub fn plan(traps: [Trap], plant: Plant, budget: Money? = none) -> Plan fails Refusal {
  claim if survey(traps, plant) fails Refusal(first) { fails Refusal(refusal) and refusal == first }
  claim if survey(traps, plant) returns _ {
    succeeds == passes_before(traps.size, traps, cost_fault)
      and if fails Refusal(refusal) { is_first_fault(refusal, traps, cost_fault) }
  }

  claim if succeeds and survey(traps, plant) returns found {
    save_their_live_steam(result.repairs, traps, found.traps, savings_of(found.traps, plant))
  }

  claim if succeeds { counts_each_once(result.repairs, traps) }
  claim if succeeds { describe_their_records(result.repairs, traps) }
  claim if succeeds { is_in_order(result.repairs) }
  claim if succeeds { follows_budget(result.repairs, budget) }
  claim if succeeds { has_areas_of(result, traps) }
  claim if succeeds { has_right_sums(result) }
  claim if succeeds { has_flags_of(result.repairs, traps) }
  claim if succeeds { has_right_flags(result, traps, budget) }

  // It never overspends, pays for a trap that's out of service, or miscounts one.
  claim if succeeds and budget is some(limit) { spend_of(result.repairs) <= limit }
  claim if succeeds { chooses_only_traps_in_service(result.repairs, traps) }
  claim if succeeds { miscounts_no_trap(result.repairs, traps) }

  surveyed = survey(traps, plant)
  var repairs = list_repairs(traps, surveyed.traps, plant)
  put_in_order(edit repairs)
  choose(edit repairs, budget)
  proof repairs_agree_with_their_records(repairs, traps, surveyed.traps, plant, budget)
  var planned = total_up(repairs, surveyed.areas.keys())

  // With a budget, a guess in one area can take the money for another's repairs.
  if budget is not none { planned.spread_flag() }
  planned
}

fn put_in_order(edit repairs: [Repair]) {
  proved require repairs.all_distinct(repair => repair.first_record)
  claim is_permutation(repairs, old repairs) and is_in_order(repairs)
  claim are_still_right(repairs, old repairs)

  repairs.sort_by(repair => repair.rank())
}

// A plan lists its repairs in these groups, in this order. Plugged traps lead, since they flood
// equipment whatever they save.
type Group = plugged | pays_back | never_pays_back

fn Repair.group(self) -> Group {
  if @is_plugged { return :plugged }
  if @payback_months() is none { :never_pays_back } else { :pays_back }
}

// Ranks are compared a field at a time, and the least goes first.
data Rank {
  group: Int,
  payback_steps: F64 = 0.0,   // Only the group that pays back goes by this,
  negated_saving: F64 = 0.0,  // and then by the larger saving.
  first_record: Size,
}

Rank is Ordered

// Paybacks are rounded to these, so that a rounding error doesn't part two that are equal on paper.
const steps_per_month = 1e6

fn Repair.rank(self) -> Rank {
  group = @group()
  rank = Rank { group: Int(group), first_record: @first_record }
  if group is not :pays_back { return rank }
  months = @payback_months() else never
  Rank {
    ..rank,
    payback_steps: (months * steps_per_month).round(),
    negated_saving: -@saving.loss.cost,
  }
}

// Going down the list, chooses each repair that's worth making and fits what's left of the budget.
fn choose(edit repairs: [Repair], budget: Money?) {
  claim every i, repair in repairs { is_same_repair(repair, (old repairs)[i]) }
  claim are_still_right(repairs, old repairs)
  claim if is_in_order(old repairs) { is_in_order(repairs) } by {
    choosing_keeps_order(old repairs, repairs)
  }

  claim follows_budget(repairs, budget)
  claim if budget is some(limit) { spend_of(repairs) <= limit }

  var left = budget
  for at, edit repair in repairs {
    invariant if budget is some(limit) {
      left is some(money) and money == limit - spend_of(repairs[..at])
    } else {
      left is none
    }

    is_affordable = left is none or left is some(money) and repair.cost <= money
    repair.is_chosen = is_affordable and repair.group() is not :never_pays_back
    if repair.is_chosen and left is some(money) { left = money - repair.cost }
  }
}

// Returns a plan of these repairs, with its areas in the order of `names`. Each of its totals is
// flagged if one of its own repairs is.
fn total_up(take repairs: List<Repair>, names: [Text]) -> Plan {
  claim identical(result.repairs, old repairs) and has_right_sums(result)
  claim result.is_assumed == result.repairs.any(repair => repair.saving.is_assumed)
  claim result.total.is_assumed == result.is_assumed
  claim every name, area in result.areas {
    area.is_assumed
      == result.repairs.any(repair => repair.area == name and repair.saving.is_assumed)
  }

  claim every name: Text {
    result.areas.has(name) == (names.has(name) or result.repairs.any(repair => repair.area == name))
  }

  zero = Totals.zero()
  var areas = Map<Text, Totals>(), total = zero
  for at, name in names {
    invariant every other: Text { areas.has(other) == names[..at].has(other) }
    invariant every _, area in areas { identical(area, zero) }

    areas[name] = zero
  }

  for at, repair in repairs {
    invariant total.spend <= at * 1_000_000_000_000
    invariant every _, area in areas { area.spend <= total.spend }
    invariant is_total_of(total, repairs[..at])
    invariant every name: Text {
      is_total_of(areas.get(name) else zero, repairs[..at].filter(each => each.area == name))
    }

    invariant total.is_assumed == repairs[..at].any(each => each.saving.is_assumed)
    invariant every name: Text {
      (areas.get(name) else zero).is_assumed
        == repairs[..at].any(each => each.area == name and each.saving.is_assumed)
    }

    invariant every name: Text {
      areas.has(name) == (names.has(name) or repairs[..at].any(each => each.area == name))
    }

    edit area = areas.get_or_insert(repair.area, zero)
    proof plus_counts_one_more(total, repairs[..at], repair)
    proof plus_counts_one_more(area, repairs[..at].filter(each => each.area == repair.area), repair)
    area = area.plus(repair)
    total = total.plus(repair)
  }

  Plan { repairs, areas, total, is_assumed: total.is_assumed }
}

// Gives every area the whole plan's flag.
fn Plan.spread_flag(edit self) {
  claim every _, area in @areas { area.is_assumed == @is_assumed }

  // Nothing else changes.
  claim identical(self, Plan { ..old self, areas: @areas })
  claim every name: Text { @areas.has(name) == (old @areas).has(name) }
  claim if has_right_sums(old self) { has_right_sums(self) }

  for _, edit area in @areas { area.is_assumed = @is_assumed }
}

fn Totals.zero() -> Totals {
  Totals { spend: 0, saving: Estimate.zero(), deferred_saving: Estimate.zero(), is_assumed: false }
}

fn Totals.plus(self, repair: Repair) -> Totals {
  proved require @spend <= 1 << 100

  is_assumed = @is_assumed or repair.saving.is_assumed
  if repair.is_chosen {
    Totals { ..self, spend: @spend + repair.cost, saving: @saving.plus(repair.saving), is_assumed }
  } else {
    Totals { ..self, deferred_saving: @deferred_saving.plus(repair.saving), is_assumed }
  }
}

// The claims above are written in these terms.

spec fn is_in_order(repairs: [Repair]) -> Bool {
  opaque
  every later in 0..repairs.size {
    every at in 0..later { belongs_before(repairs[at], repairs[later]) }
  }
}

spec fn belongs_before(a: Repair, b: Repair) -> Bool {
  is_earlier = a.first_record < b.first_record
  if a.is_plugged or b.is_plugged { return a.is_plugged and (is_earlier or not b.is_plugged) }
  a_months = a.payback_months() else return b.payback_months() is none and is_earlier
  b_months = b.payback_months() else return true
  (a_steps, b_steps) = ((a_months * 1_000_000.0).round(), (b_months * 1_000_000.0).round())
  if a_steps != b_steps { return a_steps < b_steps }
  if a.saving.loss.cost != b.saving.loss.cost { return a.saving.loss.cost > b.saving.loss.cost }
  is_earlier
}

spec fn is_same_repair(repair: Repair, other: Repair) -> Bool {
  identical(repair, Repair { ..other, is_chosen: repair.is_chosen })
}

// If the repairs before were right for some survey, so are those after.
spec fn are_still_right(after: [Repair], before: [Repair]) -> Bool {
  every traps: [Trap] {
    every losses: [Estimate] {
      every savings: [Estimate] {
        if are_repairs_of(before, traps, losses, savings) {
          are_repairs_of(after, traps, losses, savings)
        }
      }
    }
  }
}

spec fn follows_budget(repairs: [Repair], budget: Money?) -> Bool {
  every at, repair in repairs {
    repair.is_chosen
      == ((repair.is_plugged or repair.payback_months() is not none)
        and if budget is some(limit) {
          spend_of(repairs[..at]) + repair.cost <= limit
        } else {
          true
        })
  }
}

spec fn spend_of(repairs: [Repair]) -> Int {
  repairs.sum(repair => if repair.is_chosen { Int(repair.cost) } else { 0 })
}

spec fn has_areas_of(planned: Plan, traps: [Trap]) -> Bool {
  every name: Text {
    planned.areas.has(name) == traps.any(trap => trap.area == name)
  }
}

// No guess goes unflagged, and nothing else is flagged.
spec fn has_right_flags(planned: Plan, traps: [Trap], budget: Money?) -> Bool {
  has_guess = traps.any(has_assumed_orifice)
  planned.is_assumed == has_guess
    and planned.total.is_assumed == has_guess
    and every name, area in planned.areas {
      area.is_assumed
        == if budget is none {
          traps.any(trap => trap.area == name and has_assumed_orifice(trap))
        } else {
          has_guess
        }
    }
}

spec fn has_right_sums(planned: Plan) -> Bool {
  is_total_of(planned.total, planned.repairs) and every name, area in planned.areas {
    is_total_of(area, planned.repairs.filter(repair => repair.area == name))
  }
}

spec fn is_total_of(totals: Totals, repairs: [Repair]) -> Bool {
  opaque
  totals.spend == spend_of(repairs)
    and identical(totals.saving, sum_saved(repairs, true))
    and identical(totals.deferred_saving, sum_saved(repairs, false))
    and totals.saving.is_assumed == repairs.any(each => each.is_chosen and each.saving.is_assumed)
    and totals.deferred_saving.is_assumed
      == repairs.any(each => not each.is_chosen and each.saving.is_assumed)
}

// Adds up the savings of the repairs that are chosen, or of those that aren't.
spec fn sum_saved(repairs: [Repair], is_chosen: Bool) -> Estimate {
  last = repairs.last() else return Estimate.zero()
  before = sum_saved(repairs[..repairs.size - 1], is_chosen)
  if last.is_chosen == is_chosen { before.plus(last.saving) } else { before }
}

spec fn chooses_only_traps_in_service(repairs: [Repair], traps: [Trap]) -> Bool {
  every repair in repairs {
    if repair.is_chosen { is_in_service(repair.id(), traps) }
  }
}

// No repair saves more than a year's steam, and no trap is paid for under two spellings.
spec fn miscounts_no_trap(repairs: [Repair], traps: [Trap]) -> Bool {
  every repair in repairs {
    hours_for(repair.id(), traps) < past_a_year
      and every other in repairs { not ids_clash(repair.id(), other.id()) }
  }
}
