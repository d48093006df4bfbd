// Lemmas about repairs and their savings.

part of traploss

proof fn plus_live_parts(
  saving: Estimate,
  lost: Estimate,
  more_saved: Estimate,
  more_lost: Estimate,
) {
  require is_live_part(saving, lost), is_live_part(more_saved, more_lost)
  claim is_live_part(saving.plus(more_saved), lost.plus(more_lost))

  plus_never_rises(lost, more_lost, saving, more_saved)
}

proof fn sum_of_live_parts(id: TrapId, traps: [Trap], savings: [Estimate], losses: [Estimate]) {
  require savings.size == losses.size
  require every i in 0..losses.size { is_live_part(savings[i], losses[i]) }
  claim is_live_part(sum_of(:trap(id), traps, savings), sum_of(:trap(id), traps, losses))

  if losses.size > 0 {
    last = losses.size - 1
    sum_of_live_parts(id, traps, savings[..last], losses[..last])
    plus_live_parts(
      sum_of(:trap(id), traps, savings[..last]),
      sum_of(:trap(id), traps, losses[..last]),
      savings[last],
      losses[last],
    )
  }
}

proof fn idle_traps_lose_nothing(id: TrapId, traps: [Trap], losses: [Estimate]) {
  require losses.size <= traps.size,
    every i in 0..losses.size {
      if traps[i].hours_per_year == 0.0 { is_nothing(losses[i].loss) }
    }

  claim is_in_service(id, traps) or is_nothing(sum_of(:trap(id), traps, losses).loss)

  if losses.size > 0 {
    idle_traps_lose_nothing(id, traps, losses[..losses.size - 1])
  }
}

proof fn choosing_keeps_order(before: [Repair], after: [Repair]) {
  require after.size == before.size, every i, repair in after { is_same_repair(repair, before[i]) }
  require is_in_order(before)
  claim is_in_order(after)
}

proof fn plus_counts_one_more(totals: Totals, repairs: [Repair], repair: Repair) {
  require is_total_of(totals, repairs), totals.spend <= 1 << 100
  claim is_total_of(totals.plus(repair), repairs + [repair])
}

// Gives `plan` what it needs to know of its repairs, one fact at a time. These would take a long
// search there, which matters to an importer, who gets no saved proofs.
proof fn repairs_agree_with_their_records(
  repairs: [Repair],
  traps: [Trap],
  losses: [Estimate],
  plant: Plant,
  budget: Money?,
) {
  require every each in losses {
    is_within_trap_limits(each.loss) and is_priced_for(each.loss, plant)
  }

  require are_repairs_of(repairs, traps, losses, savings_of(losses, plant))
  require follows_budget(repairs, budget)
  require every trap in traps { hours_for(trap.id(), traps) < past_a_year }
  require every a in traps {
    every b in traps { not ids_clash(a.id(), b.id()) }
  }

  claim counts_each_once(repairs, traps),
    describe_their_records(repairs, traps),
    has_flags_of(repairs, traps)
  claim save_their_live_steam(repairs, traps, losses, savings_of(losses, plant))
  claim chooses_only_traps_in_service(repairs, traps), miscounts_no_trap(repairs, traps)
  claim repairs.any(repair => repair.saving.is_assumed) == traps.any(has_assumed_orifice)
  claim every name: Text {
    repairs.any(repair => repair.area == name and repair.saving.is_assumed)
      == traps.any(trap => trap.area == name and has_assumed_orifice(trap))
  }

  claim every name: Text {
    repairs.any(repair => repair.area == name) == traps.any(trap => trap.area == name)
  }

  prove every repair in repairs { identical(repair.id(), traps[repair.first_record].id()) }
}
