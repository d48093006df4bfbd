// The rules that compare two calls, and so can't be claims on one function. An importer's proofs
// can cite them.

part of traploss

// However a trap came by its assumed orifice, if it's accepted then it loses just what it would
// with a measured orifice of the nominal size for the connection that it now records.
pub proof fn guesses_follow_their_connection(trap: Trap, plant: Plant) {
  require has_assumed_orifice(trap)
  claim if estimate(trap, plant) returns guessed {
    trap.connection is some(connection)
      and Orifice.millimeters(nominal_diameter(connection)) returns orifice
      and estimate(Trap { ..trap, orifice }, plant) returns known
      and identical(guessed.loss, known.loss)
  }
}

// No part of a loss rises when the inlet pressure falls, the return pressure rises, or both.
pub proof fn loss_never_rises(trap: Trap, inlet: Pressure, return_line: Pressure, plant: Plant) {
  require inlet.pascals <= trap.inlet.pascals, trap.return_line.pascals <= return_line.pascals
  claim if estimate(trap, plant) returns before
      and estimate(Trap { ..trap, inlet, return_line }, plant) returns after {
    is_at_most(after.loss, before.loss)
  }

  if trap.orifice is some(orifice) {
    flow.never_rises(
      trap.duty, orifice.diameter, trap.inlet.pascals, trap.return_line.pascals, inlet.pascals,
      return_line.pascals,
    )
    less_flow_loses_less(
      flow.live_steam(trap.duty, orifice.diameter, trap.inlet.pascals, trap.return_line.pascals),
      flow.flash_steam(trap.duty, orifice.diameter, trap.inlet.pascals, trap.return_line.pascals),
      flow.live_steam(trap.duty, orifice.diameter, inlet.pascals, return_line.pascals),
      flow.flash_steam(trap.duty, orifice.diameter, inlet.pascals, return_line.pascals),
      trap.open_hours(),
      plant,
    )
  }
}

// Nor does any part of an area's total or the survey's, when that happens at any number of traps.
pub proof fn totals_never_rise(traps: [Trap], eased: [Trap], plant: Plant) {
  require eased.size == traps.size, every i in 0..traps.size { is_eased(eased[i], traps[i]) }
  claim if survey(traps, plant) returns before and survey(eased, plant) returns after {
    is_at_most(after.total.loss, before.total.loss)
  }

  claim if survey(traps, plant) returns before and survey(eased, plant) returns after {
    every name, area in after.areas {
      before.areas.get(name) is some(limit) and is_at_most(area.loss, limit.loss)
    }
  }

  if survey(traps, plant) returns before and survey(eased, plant) returns after {
    prove every i in 0..traps.size { is_at_most(after.traps[i].loss, before.traps[i].loss) } by {
      loss_never_rises(traps[i], eased[i].inlet, eased[i].return_line, plant)
    }

    // No trap loses more, and so nor does their sum.
    sum_never_rises(:all, traps, eased, before.traps, after.traps)
    prove every name: Text {
      is_at_most(
        sum_of(:area(name), eased, after.traps).loss,
        sum_of(:area(name), traps, before.traps).loss,
      )
    } by {
      // An area is the same argument over fewer traps.
      sum_never_rises(:area(name), traps, eased, before.traps, after.traps)
    }
  }
}

// A total is always finite, and never hides a trap by being less than that trap's own loss.
pub proof fn totals_cover_their_traps(traps: [Trap], plant: Plant) {
  claim if survey(traps, plant) returns found {
    is_within_total_limits(found.total.loss)
      and every each in found.traps { is_at_most(each.loss, found.total.loss) }
  }

  claim if survey(traps, plant) returns found {
    every name, area in found.areas {
      is_within_total_limits(area.loss) and every i, trap in traps {
        if trap.area == name { is_at_most(found.traps[i].loss, area.loss) }
      }
    }
  }

  if survey(traps, plant) returns found {
    sum_covers(:all, traps, found.traps)
    prove every name: Text {
      is_within_total_limits(sum_of(:area(name), traps, found.traps).loss)
        and every i, trap in traps {
          if trap.area == name {
            is_at_most(found.traps[i].loss, sum_of(:area(name), traps, found.traps).loss)
          }
        }
    } by {
      sum_covers(:area(name), traps, found.traps)
    }
  }
}

// The claims above are written in these terms.

// It's the same trap, but its inlet pressure may be lower and its return pressure higher.
spec fn is_eased(eased: Trap, trap: Trap) -> Bool {
  identical(eased, Trap { ..trap, inlet: eased.inlet, return_line: eased.return_line })
    and eased.inlet.pascals <= trap.inlet.pascals
    and eased.return_line.pascals >= trap.return_line.pascals
}
