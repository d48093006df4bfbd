// Says why a trap, a survey or a plan is refused.

part of traploss

pub type Reason =
  | unknown_orifice
  | return_above_inlet
  | orifice_too_wide
  | stale_guess
  // Only a plan is refused for these.
  | no_repair_cost
  | two_repair_costs
  // A survey or a plan is refused for these, but not a single trap.
  | no_tag
  | spelled_two_ways
  | over_a_year

pub data Refusal { tag: Text, reason: Reason }

pub Refusal is Shown {
  fn text(self) -> Text {
    match @reason {
      :unknown_orifice => "trap {@tag} has an orifice of unknown size"
      :return_above_inlet => "trap {@tag} passes steam, but its return pressure is above its inlet"
      :orifice_too_wide => "trap {@tag} has an orifice at least as wide as its connection"
      :stale_guess => "trap {@tag} has an orifice that was assumed for another connection"
      :no_repair_cost => "trap {@tag} has no repair cost"
      :two_repair_costs => "trap {@tag} has two different repair costs"
      :no_tag => "a trap has no tag"
      :spelled_two_ways => "trap {@tag} has a tag or area that's spelled two ways"
      :over_a_year => "trap {@tag} has more hours than a year"
    }
  }
}

// Says why the trap can't be estimated, or returns none if it can. If several things are wrong, it
// gives the first that's checked here.
pub fn Trap.refusal(self) -> Reason? {
  claim result
    == if @orifice is none {
      some(Reason.unknown_orifice)
    } else if has_stale_guess(self) {
      some(Reason.stale_guess)
    } else if is_too_wide(self) {
      some(Reason.orifice_too_wide)
    } else if is_reversed(self) {
      some(Reason.return_above_inlet)
    } else {
      none
    }

  orifice = @orifice else return :unknown_orifice
  if orifice.is_assumed and orifice.assumed_for != @connection { return :stale_guess }
  if @state is :plugged { return none }

  // This is probably in the wrong unit, or the pipe's own size, and would overstate the loss.
  if @connection is some(connection) and orifice.diameter >= width(connection) {
    return :orifice_too_wide
  }

  // These were probably written the wrong way round, and an answer of zero would hide a real loss.
  if @return_line.pascals > @inlet.pascals { return :return_above_inlet }
  none
}

// The claims above are written in these terms.

// This goes by the size, and not by `assumed_for` as the code does. They agree because no two
// connections have the same nominal size.
spec fn has_stale_guess(trap: Trap) -> Bool {
  trap.orifice is some(orifice)
    and orifice.is_assumed
    and not (trap.connection is some(connection)
      and orifice.diameter == nominal_diameter(connection))
}

spec fn is_too_wide(trap: Trap) -> Bool {
  trap.state is (:blowing_through | :leaking)
    and trap.orifice is some(orifice)
    and trap.connection is some(connection)
    and width(connection) <= orifice.diameter
}

spec fn is_reversed(trap: Trap) -> Bool {
  trap.state is (:blowing_through | :leaking) and trap.inlet.pascals < trap.return_line.pascals
}

spec fn is_refusal_of(refusal: Refusal, trap: Trap) -> Bool {
  refusal.tag == trap.tag and trap.refusal() == refusal.reason
}
