const too_wide = "trap D-1 has an orifice at least as wide as its connection"
const stale_guess = "trap D-1 has an orifice that was assumed for another connection"

// Each reason that a single trap is refused for, in the order that they're checked.

test "a trap with an unknown orifice is refused, in any state" {
  trap = Trap { ..sample(state: each(State.all)), orifice: none }
  expect estimate(trap, gas_fired) fails Refusal { tag: "D-1", reason: :unknown_orifice }
}

test "a guess is refused in any state once its connection is changed or struck out" {
  trap = Trap { ..with_guess(sample()), state: each(State.all) }
  expect printed(Trap { ..trap, connection: :dn50 }) == stale_guess
  expect printed(Trap { ..trap, connection: none }) == stale_guess
}

test "a guess can be copied only to a trap with the same connection" {
  next = Trap { ..sample("D-2"), orifice: with_guess(sample()).orifice }
  expect printed(next).ends_with("cost 7330.14 (orifice assumed)")
  expect printed(Trap { ..next, connection: :dn20 })
    == "trap D-2 has an orifice that was assumed for another connection"
}

test "an open trap whose orifice is as wide as its connection, or wider, is refused" {
  trap = sample(state: each(State.blowing_through, State.leaking))
  expect printed(Trap { ..trap, orifice: Orifice.inches(3.0) }) == too_wide
  expect printed(Trap { ..trap, orifice: Orifice.millimeters(15.0) }) == too_wide
  expect printed(Trap { ..trap, orifice: Orifice.inches(1.0), connection: :dn25 }) == too_wide
}

test "an orifice that's narrower than its connection is accepted, however slightly" {
  expect printed(Trap { ..sample(), orifice: Orifice.millimeters(14.9) })
    .ends_with("cost 180818.27")
  expect Trap { ..sample(), orifice: Orifice.inches(0.5) }.refusal() is none
}

test "an orifice's width isn't checked if the trap is plugged, or has no connection recorded" {
  trap = Trap { ..sample(), orifice: Orifice.inches(3.0) }
  expect printed(Trap { ..trap, connection: none }).ends_with("cost 4729113.19")
  expect printed(Trap { ..trap, state: :plugged }) == "0 kg live, 0 kg flash, 0.0 GJ, cost 0.00"
}

test "an open trap whose pressures are the wrong way round is refused" {
  trap = Trap {
    ..sample(state: each(State.blowing_through, State.leaking)),
    return_line: Pressure.bar_gauge(7.1),
  }

  expect estimate(trap, gas_fired) fails Refusal { tag: "D-1", reason: :return_above_inlet }
}

// Which reason comes first, and how it's worded.

test "a trap is refused for its guess before its pressures" {
  expect printed(Trap { ..swapped(with_guess(sample())), connection: :dn20 }) == stale_guess
}

test "a trap is refused for its width before its pressures" {
  trap = swapped(sample())
  expect printed(Trap { ..trap, orifice: Orifice.millimeters(20.0) }) == too_wide
  expect printed(trap) == "trap D-1 passes steam, but its return pressure is above its inlet"
}

test "a printed refusal names its trap and says why" {
  expect "{Refusal { tag: "T-1", reason: :unknown_orifice }}"
    == "trap T-1 has an orifice of unknown size"
  expect "{Refusal { tag: "T-2", reason: :return_above_inlet }}"
    == "trap T-2 passes steam, but its return pressure is above its inlet"
}
