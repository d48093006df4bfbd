// Lemmas about repairs and their savings.

part of traploss

proof fn plus_live_parts(
  saving: Estimate,
  lost: Estimate,
  more_saved: Estimate,
  more_lost: Estimate,
) {
  require is_live_part(saving, lost), is_live_part(more_saved, more_lost)
  claim is_live_part(saving.plus(more_saved), lost.plus(more_lost))

  plus_never_rises(lost, more_lost, saving, more_saved)
}

proof fn sum_of_live_parts(id: TrapId, traps: [Trap], savings: [Estimate], losses: [Estimate]) {
  require savings.size == losses.size
  require every i in 0..losses.size { is_live_part(savings[i], losses[i]) }
  claim is_live_part(sum_of(:trap(id), traps, savings), sum_of(:trap(id), traps, losses))

  if losses.size > 0 {
    last = losses.size - 1
    sum_of_live_parts(id, traps, savings[..last], losses[..last])
    plus_live_parts(
      sum_of(:trap(id), traps, savings[..last]),
      sum_of(:trap(id), traps, losses[..last]),
      savings[last],
      losses[last],
    )
  }
}

proof fn idle_traps_lose_nothing(id: TrapId, traps: [Trap], losses: [Estimate]) {
  require losses.size <= traps.size,
    every i in 0..losses.size {
      if traps[i].hours_per_year == 0.0 { is_nothing(losses[i].loss) }
    }

  claim is_in_service(id, traps) or is_nothing(sum_of(:trap(id), traps, losses).loss)

  if losses.size > 0 {
    idle_traps_lose_nothing(id, traps, losses[..losses.size - 1])
  }
}

proof fn reordering_counts_once(before: [Repair], after: [Repair], traps: [Trap]) {
  require is_permutation(after, before), counts_each_once(before, traps)
  claim counts_each_once(after, traps)
}

proof fn choosing_keeps_order(before: [Repair], after: [Repair]) {
  require after.size == before.size, every i, repair in after { is_same_repair(repair, before[i]) }
  require is_in_order(before)
  claim is_in_order(after)
}

// The repairs of a plan or of an area include a guess just when its records do.
proof fn guesses_reach_their_repairs(repairs: [Repair], traps: [Trap]) {
  require counts_each_once(repairs, traps), has_flags_of(repairs, traps)
  claim repairs.any(repair => repair.saving.is_assumed) == traps.any(has_assumed_orifice)
  claim every name: Text {
    repairs.any(repair => repair.area == name and repair.saving.is_assumed)
      == traps.any(trap => trap.area == name and has_assumed_orifice(trap))
  }
}
