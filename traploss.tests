const gas_fired = Plant { steam_kj_per_kg: 2700.0, boiler_efficiency: 0.8, fuel_price_per_gj: 10.0 }

// README.md's D-1, unless an argument says otherwise. It goes from 7 to 0.5 bar gauge, through a
// measured 3 mm on DN15.
fn sample(
  tag: Str = "D-1",
  area: Str = "Dryers",
  state: State = :blowing_through,
  hours: Hours = 8000.0,
  repair_cost: Money? = 400,
  duty: Duty = :drip,
) -> Trap {
  Trap {
    tag,
    area,
    state,
    inlet: Pressure.bar_gauge(7.0),
    return_line: Pressure.bar_gauge(0.5),
    hours_per_year: hours,
    orifice: Orifice.millimeters(3.0),
    connection: :dn15,
    duty,
    repair_cost,
  }
}

// Forgets the trap's orifice, and assumes one. The guess for DN15 is the 3 mm that D-1 has.
fn with_guess(trap: Trap, connection: Connection? = :dn15) -> Trap {
  assume_nominal_orifice(Trap { ..trap, orifice: none, connection })
}

fn is_near(value: F64, expected: F64) -> Bool { (value - expected).abs() <= 0.002 * expected }

test "a blowing trap's year is as worked by hand" {
  loss = estimate(Trap { ..sample(), return_line: Pressure.bar_gauge(0.0) }, gas_fired).loss
  expect is_near(loss.live_kg, 157_640.0)  // 19.705 kg/h
  expect is_near(loss.flash_kg, 70_160.0)  // 8.77 kg/h
  expect is_near(loss.energy_gj, 615.1)
  expect is_near(loss.cost, 7688.0)
}

test "another plant's energy and cost are as worked by hand, from the same steam" {
  oil_fired = Plant { steam_kj_per_kg: 2350.0, boiler_efficiency: 0.65, fuel_price_per_gj: 23.0 }
  loss = estimate(Trap { ..sample(), return_line: Pressure.bar_gauge(0.0) }, oil_fired).loss
  expect is_near(loss.live_kg, 157_640.0) and is_near(loss.flash_kg, 70_160.0)
  expect is_near(loss.energy_gj, 535.3)  // 227.8 tonnes at 2.35 GJ each
  expect is_near(loss.cost, 18_942.0)    // 823.6 GJ of fuel
}

test "any trap's year at any plant follows the method in README.md" (
  drawn: Trap,
  orifice: Orifice,
  plant: Plant,
) {
  trap = usable(drawn, orifice)
  (inlet, return_line) = (trap.inlet.pascals, trap.return_line.pascals)
  hours = match trap.state {
    :blowing_through => trap.hours_per_year
    :leaking => trap.hours_per_year / 4.0
    :plugged => 0.0
  }

  live_kg = hours * flow.live_steam(trap.duty, orifice.diameter, inlet, return_line)
  flash_kg = hours * flow.flash_steam(trap.duty, orifice.diameter, inlet, return_line)
  energy_gj = (live_kg / 1000.0 + flash_kg / 1000.0) * (plant.steam_kj_per_kg / 1000.0)
  cost = plant.fuel_price_per_gj / plant.boiler_efficiency * energy_gj

  loss = estimate(trap, plant).loss
  expect agrees(loss.live_kg, live_kg) and agrees(loss.flash_kg, flash_kg)
  expect agrees(loss.energy_gj, energy_gj) and agrees(loss.cost, cost)
}

// Makes a drawn trap one that isn't refused, so that no run is wasted.
fn usable(drawn: Trap, orifice: Orifice) -> Trap {
  trap = fitted(drawn, orifice)
  if trap.inlet.pascals >= trap.return_line.pascals { trap } else { swapped(trap) }
}

// Gives the trap this orifice, and a connection that agrees with it.
fn fitted(trap: Trap, orifice: Orifice) -> Trap {
  if orifice.is_assumed {
    return Trap { ..trap, orifice, connection: orifice.assumed_for }
  }

  fits = trap.connection is some(connection) and orifice.diameter < width(connection)
  Trap { ..trap, orifice, connection: if fits { trap.connection } else { none } }
}

// The two differ only by rounding. Floats have fewer digits below 1e-308, which drawn hours reach.
fn agrees(value: F64, expected: F64) -> Bool {
  (value - expected).abs() <= 1e-14 * expected + 1e-300
}

test "a leaking trap loses a quarter of what a blowing one does" {
  blowing = estimate(sample(), gas_fired).loss
  expect estimate(sample(state: :leaking), gas_fired).loss == blowing / 4
}

test "loss goes by the hours, and by the orifice's area" {
  trap = sample()
  loss = estimate(trap, gas_fired).loss
  expect estimate(Trap { ..trap, hours_per_year: 4000.0 }, gas_fired).loss == loss / 2
  expect estimate(Trap { ..trap, hours_per_year: 0.0 }, gas_fired).loss == no_loss
  expect estimate(Trap { ..trap, orifice: Orifice.millimeters(6.0) }, gas_fired).loss == loss * 4
}

test "a plugged trap loses nothing, whatever its pressures" {
  return_line = Pressure.bar_gauge(each(0.0, 7.0, 9.0))
  expect estimate(Trap { ..sample(state: :plugged), return_line }, gas_fired).loss == no_loss
}

test "nothing is lost without a pressure difference" {
  trap = Trap { ..sample(), return_line: Pressure.bar_gauge(7.0) }
  expect estimate(trap, gas_fired).loss == no_loss
}

test "a trap that loses live steam across a few pascals loses flash steam too" {
  (inlet, return_line) = each((801_326, 801_325), (10_000_010, 10_000_000))
  trap = Trap { ..sample(), inlet: pressure(inlet), return_line: pressure(return_line) }
  expect "{estimate(trap, gas_fired)}".contains(" kg live, <1 kg flash")
  expect estimate(trap, gas_fired).loss.flash_kg > 0.0
}

test "a trap with an unknown orifice is refused, in any state" {
  trap = Trap { ..sample(state: each(State.all)), orifice: none }
  expect estimate(trap, gas_fired) fails Refusal { tag: "D-1", reason: :unknown_orifice }
}

test "an open trap whose pressures are the wrong way round is refused" {
  trap = Trap {
    ..sample(state: each(State.blowing_through, State.leaking)),
    return_line: Pressure.bar_gauge(7.1),
  }

  expect estimate(trap, gas_fired) fails Refusal { tag: "D-1", reason: :return_above_inlet }
}

test "a printed refusal names its trap and says why" {
  expect "{Refusal { tag: "T-1", reason: :unknown_orifice }}"
    == "trap T-1 has an orifice of unknown size"
  expect "{Refusal { tag: "T-2", reason: :return_above_inlet }}"
    == "trap T-2 passes steam, but its return pressure is above its inlet"
}

test "an orifice is read in millimeters or inches, and an impossible one is refused" {
  expect Orifice.inches(0.125).diameter == 3.175
  expect Orifice.millimeters(each(0.0, -3.0, 0.003, 1001.0, 0.0 / 0.0)) fails :diameter(
    _, :millimeters,
  )
  expect Orifice.inches(40.0) fails :diameter(reading, :inches) and reading == 40.0
}

test "a refused reading is printed with the unit that it was given in" {
  expect Orifice.inches(40.0) fails bad
    and "{bad}" == "an orifice of 40 inches is outside 0.1 to 1000 mm"
  expect Pressure.bar_gauge(217.5) fails bad
    and "{bad}" == "a pressure of 217.5 bar gauge is outside 0.00612 to 218 bar absolute"
}

// Each unit as a person would write it, and how they'd convert it to bar absolute or to mm.
table Written  | words: Str     | scale: F64          | offset: F64 {
  bar_gauge    | "bar gauge"    | 1.0                 | 1.013_25
  bar_absolute | "bar absolute" | 1.0                 | 0.0
  psi_gauge    | "psi gauge"    | 0.068_947_572_931_7 | 1.013_25
  psi_absolute | "psi absolute" | 0.068_947_572_931_7 | 0.0
  millimeters  | "mm"           | 1.0                 | 0.0
  inches       | "inches"       | 25.4                | 0.0
}

fn Written.read(self, reading: F64) {
  match self {
    :bar_gauge => _ = Pressure.bar_gauge(reading)
    :bar_absolute => _ = Pressure.bar_absolute(reading)
    :psi_gauge => _ = Pressure.psi_gauge(reading)
    :psi_absolute => _ = Pressure.psi_absolute(reading)
    :millimeters => _ = Orifice.millimeters(reading)
    :inches => _ = Orifice.inches(reading)
  }
}

test "any refusal of a reading repeats it with its unit, and is true as it's worded" (
  reading: F64,
) {
  unit = each(Written.all)
  unit.read(reading) catch bad {
    (what, low, high, base) = if unit is (:millimeters | :inches) {
      ("an orifice", 0.1, 1000.0, "mm")
    } else {
      ("a pressure", 0.00612, 218.0, "bar absolute")
    }

    expect "{bad}" == "{what} of {reading} {unit.words} is outside {low} to {high} {base}"
    expect not (low <= reading * unit.scale + unit.offset <= high)
  }
}

test "a leap year and a condensing boiler are accepted, and numbers in the wrong unit aren't" {
  expect Hours.of(8784.0) is not none and Hours.of(8785.0) is none and Hours.of(-1.0) is none
  expect Efficiency.of(1.08) is not none and Efficiency.of(80.0) is none
  expect KjPerKg.of(2700.0) is not none and KjPerKg.of(2_700_000.0) is none
  expect Price.of(0.0) is not none and Price.of(-1.0) is none
}

test "a steam heat outside 1500 to 4000 kJ/kg is out of range, however slightly" {
  heat = each(2.7, 1160.0, 1499.9, 1500.0.nextafter(0.0), 4000.0.nextafter(5000.0), 4000.1)
  expect KjPerKg.of(heat) is none
}

// In kJ/kg, from saturated steam on hot feedwater to superheated steam on cold make-up water.
type BoilerHeat = F64 where 1500.0 <= it <= 3450.0

table HeatUnit  | kj_per_kg: F64 {
  j_per_kg      | 0.001
  btu_per_lb    | 2.326
  kwh_per_tonne | 3.6
  kcal_per_kg   | 4.1868
  mj_per_kg     | 1000.0
  kwh_per_kg    | 3600.0
}

test "a boiler's steam heat is in range in kJ/kg, and in no other usual unit" (heat: BoilerHeat) {
  expect KjPerKg.of(heat) is not none
  expect KjPerKg.of(heat / each(HeatUnit.all).kj_per_kg) is none
}

test "a steam heat at either end of its range is accepted, and priced" {
  (heat, cost) = each((1500.0, "4072.30"), (4000.0, "10859.47"))
  plant = Plant { ..gas_fired, steam_kj_per_kg: try KjPerKg.of(heat) }
  expect estimate(sample(), plant).loss.cost.to_fixed(2) == cost
}

test "a connection size alone doesn't get a trap estimated" {
  trap = Trap { ..sample(), orifice: none, connection: :dn15 }
  expect estimate(trap, gas_fired) fails Refusal { reason: :unknown_orifice, .. }
}

test "an assumed orifice gives the same loss as a measured one of its size, but flagged" {
  assumed = estimate(with_guess(sample()), gas_fired)
  known = estimate(sample(), gas_fired)
  expect assumed.loss == known.loss
  expect assumed.is_assumed and not known.is_assumed
}

test "each connection has its nominal orifice" {
  traps = Connection.all.map(connection => with_guess(sample(), connection))
  expect traps.filter_map(trap => trap.orifice?.diameter) == [3.0, 5.0, 7.5, 9.0, 10.0, 12.5]
}

test "a measured orifice is never replaced" {
  trap = Trap { ..sample(), connection: :dn50 }
  expect assume_nominal_orifice(trap) == trap
}

test "nothing is assumed without a connection size" {
  trap = with_guess(sample(), connection: none)
  expect estimate(trap, gas_fired) fails Refusal { reason: :unknown_orifice, .. }
}

test "assuming again after a connection is corrected gives the new connection's size" {
  corrected = Trap { ..with_guess(sample()), connection: :dn50 }
  expect assume_nominal_orifice(corrected).orifice
    == Orifice { diameter: 12.5, is_assumed: true, assumed_for: :dn50 }
}

test "assuming again after a connection is struck out gets the trap refused" {
  struck_out = Trap { ..with_guess(sample()), connection: none }
  expect assume_nominal_orifice(struck_out).refusal() == Reason.unknown_orifice
}

fn swapped(trap: Trap) -> Trap {
  Trap { ..trap, inlet: trap.return_line, return_line: trap.inlet }
}

// What a report would print for the trap, which is its estimate or its refusal.
fn printed(trap: Trap) -> Text {
  found = estimate(trap, gas_fired) catch refusal { return "{refusal}" }
  "{found}"
}

test "a trap is a drip trap unless it's recorded as a process trap" {
  // This is written out, since `sample` sets every field that has a default.
  trap = Trap {
    tag: "D-1",
    area: "Dryers",
    state: :blowing_through,
    inlet: Pressure.bar_gauge(7.0),
    return_line: Pressure.bar_gauge(0.5),
    hours_per_year: 8000.0,
    orifice: Orifice.millimeters(3.0),
  }

  expect trap.connection is none and trap.repair_cost is none
  expect printed(trap) == "157642 kg live, 59548 kg flash, 586.4 GJ, cost 7330.14"
  expect printed(sample(duty: :process))
    == "101341 kg live, 102082 kg flash, 549.2 GJ, cost 6865.52"
  expect printed(sample(state: :plugged, duty: :process))
    == "0 kg live, 0 kg flash, 0.0 GJ, cost 0.00"
}

test "any process trap loses 9/14 of a drip trap's live steam, and 12/7 of its flash steam" (
  drawn: Trap,
  orifice: Orifice,
) {
  trap = usable(drawn, orifice)
  drip = estimate(Trap { ..trap, duty: :drip }, gas_fired).loss
  process = estimate(Trap { ..trap, duty: :process }, gas_fired).loss
  expect agrees(process.live_kg, drip.live_kg * 9.0 / 14.0)
  expect agrees(process.flash_kg, drip.flash_kg * 12.0 / 7.0)
}

const too_wide = "trap D-1 has an orifice at least as wide as its connection"

test "an open trap whose orifice is as wide as its connection, or wider, is refused" {
  trap = sample(state: each(State.blowing_through, State.leaking))
  expect printed(Trap { ..trap, orifice: Orifice.inches(3.0) }) == too_wide
  expect printed(Trap { ..trap, orifice: Orifice.millimeters(15.0) }) == too_wide
  expect printed(Trap { ..trap, orifice: Orifice.inches(1.0), connection: :dn25 }) == too_wide
}

test "a connection's width is its DN number in millimeters" {
  connection = each(Connection.all)
  expect connection.name == "dn{width(connection)}"
}

test "an orifice that's narrower than its connection is accepted, however slightly" {
  expect printed(Trap { ..sample(), orifice: Orifice.millimeters(14.9) })
    .ends_with("cost 180818.27")
  expect Trap { ..sample(), orifice: Orifice.inches(0.5) }.refusal() is none
}

test "an orifice's width isn't checked if the trap is plugged, or has no connection recorded" {
  trap = Trap { ..sample(), orifice: Orifice.inches(3.0) }
  expect printed(Trap { ..trap, connection: none }).ends_with("cost 4729113.19")
  expect printed(Trap { ..trap, state: :plugged }) == "0 kg live, 0 kg flash, 0.0 GJ, cost 0.00"
}

test "a trap is refused for its width before its pressures" {
  trap = swapped(sample())
  expect printed(Trap { ..trap, orifice: Orifice.millimeters(20.0) }) == too_wide
  expect printed(trap) == "trap D-1 passes steam, but its return pressure is above its inlet"
}

test "a survey is refused for a wide orifice that comes before an unknown one" {
  traps = [
    sample("A"),
    Trap { ..sample("B"), orifice: Orifice.millimeters(20.0), connection: :dn20 },
    Trap { ..sample("C"), orifice: none },
  ]

  expect survey(traps, gas_fired) fails refusal
    and "{refusal}" == "trap B has an orifice at least as wide as its connection"
}

const stale_guess = "trap D-1 has an orifice that was assumed for another connection"

test "a guess is refused in any state once its connection is changed or struck out" {
  trap = Trap { ..with_guess(sample()), state: each(State.all) }
  expect printed(Trap { ..trap, connection: :dn50 }) == stale_guess
  expect printed(Trap { ..trap, connection: none }) == stale_guess
}

test "a trap with a corrected connection is estimated once it's assumed again" {
  expect printed(assume_nominal_orifice(Trap { ..with_guess(sample()), connection: :dn50 }))
    == "2736834 kg live, 1033814 kg flash, 10180.8 GJ, cost 127259.38 (orifice assumed)"
}

test "a guess can be copied only to a trap with the same connection" {
  next = Trap { ..sample("D-2"), orifice: with_guess(sample()).orifice }
  expect printed(next).ends_with("cost 7330.14 (orifice assumed)")
  expect printed(Trap { ..next, connection: :dn20 })
    == "trap D-2 has an orifice that was assumed for another connection"
}

test "a trap is refused for its guess before its pressures" {
  expect printed(Trap { ..swapped(with_guess(sample())), connection: :dn20 }) == stale_guess
}

test "a printed estimate shows its flag, even when the loss is zero" {
  nothing = "0 kg live, 0 kg flash, 0.0 GJ, cost 0.00"
  expect "{estimate(sample(state: :plugged), gas_fired)}" == nothing

  plugged = with_guess(sample(state: :plugged))
  expect "{estimate(plugged, gas_fired)}" == "{nothing} (orifice assumed)"
}

test "a small loss doesn't print like a plugged trap's" {
  trap = Trap { ..sample(state: :leaking, hours: 1.0), orifice: Orifice.millimeters(0.4) }

  expect "{estimate(trap, gas_fired)}" == "<1 kg live, <1 kg flash, <0.1 GJ, cost <0.01"
}

test "a figure is rounded as usual from half of its last digit" {
  loss = Loss { live_kg: 0.5, flash_kg: 0.499, energy_gj: 0.05, cost: 0.005 }
  expect "{Estimate { loss, is_assumed: false }}" == "1 kg live, <1 kg flash, 0.1 GJ, cost 0.01"
}

test "any estimate prints its flag, and prints zero only for no loss" (
  drawn: Trap,
  orifice: Orifice,
  plant: Plant,
) {
  found = estimate(usable(drawn, orifice), plant)
  text = "{found}"
  expect text.ends_with(" (orifice assumed)") == orifice.is_assumed
  expect text.starts_with("0 kg live") == (found.loss.live_kg == 0.0)
  expect text.contains(", 0 kg flash") == (found.loss.flash_kg == 0.0)
  expect text.contains(", 0.0 GJ") == (found.loss.energy_gj == 0.0)
  expect text.contains("cost 0.00") == (found.loss.cost == 0.0)
}

// Gives each record its own tag, so that each is a different trap.
fn numbered(traps: [Trap]) -> List<Trap> {
  List.filled_by(traps.size, at => Trap { ..traps[at], tag: "T-{at + 1}" })
}

test "an assumed orifice flags its own area and the total, and no other area" {
  traps = [
    sample(),
    with_guess(sample(area: "Boiler house", state: :plugged)),
    sample(),
    sample(area: "Boiler house"),
  ]

  found = survey(numbered(traps), gas_fired)
  one = estimate(sample(), gas_fired).loss
  expect found.traps.map(trap => trap.is_assumed) == [false, true, false, false]
  expect found.areas.keys() == ["Dryers", "Boiler house"]
  expect found.areas["Dryers"] == Estimate { loss: one * 2, is_assumed: false }
  expect found.areas["Boiler house"] == Estimate { loss: one, is_assumed: true }
  expect found.total == Estimate { loss: one * 3, is_assumed: true }
}

test "areas keep their exact names, in the order that they first appear" {
  names: List<Text> = ["Yard", "dryer", "Dryers", "Presses ", ""]
  traps = (names + names.reversed()).map(area => sample(area: area))
  found = survey(numbered(traps), gas_fired)
  expect found.areas.keys() == names
  expect found.areas.all((_, area) => area.loss == found.traps[0].loss * 2)
}

test "a survey of no traps loses nothing" {
  found = survey([], gas_fired)
  expect found.areas.is_empty() and found.total == Estimate { loss: no_loss, is_assumed: false }
}

test "a survey is refused for its first trap that can't be estimated" {
  traps = [
    sample(),
    Trap { ..sample("T-2"), orifice: none },
    Trap { ..sample("T-3"), orifice: none },
  ]
  expect survey(traps, gas_fired) fails Refusal { tag: "T-2", reason: :unknown_orifice }
}

type Call = survey | plan

// Returns the call's printed refusal of these records, or "accepted".
fn verdict(call: Call, traps: [Trap]) -> Text {
  match call {
    :survey => _ = survey(traps, gas_fired) catch refusal { return "{refusal}" }
    :plan => _ = plan(traps, gas_fired) catch refusal { return "{refusal}" }
  }

  "accepted"
}

const over_a_year = "trap D-1 has more hours than a year"
const no_tag = "a trap has no tag"

test "a survey is refused once one trap's hours come to 8785, in any state" {
  last = sample(state: each(State.all), hours: 3785.0)
  expect verdict(:survey, [sample(), sample()]) == over_a_year
  expect verdict(:survey, [sample(hours: 5000.0), last]) == over_a_year
  expect verdict(:survey, [sample(hours: 2500.0), sample("T-1"), last, sample(hours: 2500.0)])
    == over_a_year
}

test "a trap's hours may come to anything under 8785, even by a repeat" {
  expect verdict(:survey, [sample(hours: 5000.0), sample(hours: each(3784.0, 3784.999))])
    == "accepted"
  expect verdict(:survey, [sample(hours: 4000.0), sample(hours: 4000.0)]) == "accepted"
}

test "the same tag in another area is another trap, with its own hours" {
  found = survey([sample(), sample(area: "Presses")], gas_fired)
  expect found.total.loss.cost.to_fixed(2) == "14660.28"
}

test "a trap whose tag is empty or white space is refused in a survey, but not by itself" {
  trap = sample(each("", "  ", "\t\r\n", "\u{a0}", " \u{3000}"))
  expect verdict(:survey, [trap]) == no_tag
  expect trap.refusal() is none and printed(trap).ends_with("cost 7330.14")
}

fn spelled_two_ways(tag: Str) -> Text { "trap {tag} has a tag or area that's spelled two ways" }

test "a survey is refused for an area that's spelled two ways" {
  area = each("dryers", "Dryers ", " DRYERS\t", "Dryers\u{a0}")
  expect verdict(:survey, [sample(), sample("D-2", area: area, hours: 4000.0)])
    == spelled_two_ways("D-2")
  expect verdict(:survey, [sample(area: area, hours: 4000.0), sample(hours: 4000.0)])
    == spelled_two_ways("D-1")
}

test "a survey is refused for a tag that's spelled two ways in one area, but not in two" {
  tag = each("d-1", " D-1")
  expect verdict(:survey, [sample(hours: 4000.0), sample(tag, hours: 4000.0)])
    == spelled_two_ways(tag)
  expect verdict(:survey, [sample(hours: 4000.0), sample(tag, area: "Presses", hours: 4000.0)])
    == "accepted"
}

test "names that differ in any other way don't clash" {
  (a, b) = each(("Dryers", "Dryer"), ("Tank farm", "Tank  farm"), ("Étuve", "étuve"), ("[", "\{"))
  expect survey([sample(area: a), sample("D-2", area: b)], gas_fired).areas.keys() == [a, b]
  expect verdict(:survey, [sample(a), sample(b)]) == "accepted"
}

test "a record is refused for having no tag before its spelling, and for that before its hours" {
  expect verdict(:survey, [sample(), sample("", area: "dryers", hours: 4000.0)]) == no_tag
  expect verdict(:survey, [sample(), sample("d-1", hours: 4000.0)]) == spelled_two_ways("d-1")
  expect verdict(:survey, [sample(), sample(area: "dryers", hours: 4000.0)])
    == spelled_two_ways("D-1")
}

test "a trap that can't be estimated is refused before any earlier record that's at fault" {
  unknown = Trap { ..sample("Y"), orifice: none }
  second = sample(each("D-1", "", "d-1"))
  expect verdict(:survey, [sample(), second, unknown]) == "trap Y has an orifice of unknown size"
}

test "a survey is otherwise refused at its first record that's at fault" {
  untagged = sample("")
  expect verdict(:survey, [sample(), sample(), untagged]) == over_a_year
  expect verdict(:survey, [sample(), untagged, sample()]) == no_tag
}

// A name is a word in some style, so two clash just if they have one word and different styles.
// Most are plain, so that a drawn survey often gets a long way before it's refused.
type Word = Int where 0 <= it <= 2
type Style = Int where 0 <= it <= 40
data Name { word: Word, style: Style }

fn Name.written(self) -> Text {
  word = ["line z", "line  z", "linez"][@word]
  match @style {
    21 => word.upper_ascii()
    22 => word.replace("z", "Z")
    23 => "{word} "
    24 => "\t{word}\r\n"
    25 => "\u{a0}{word.upper_ascii()}\u{2003}"
    else => word
  }
}

fn Name.clashes_with(self, other: Name) -> Bool {
  @word == other.word and @written() != other.written()
}

type Quarters = Int where 0 <= it <= 4
data Entry { tag: Name, area: Name, state: State, quarters: Quarters }

// Four quarters come to 8785 hours, which is more than one record can have.
fn Entry.hours(self) -> Hours {
  if @quarters == 4 { 8784.0 } else { 2196.25 * F64(@quarters) }
}

fn Entry.trap(self) -> Trap {
  sample(@tag.written(), area: @area.written(), state: @state, hours: @hours())
}

test "any survey is refused at its first record that's spelled two ways or passes a year" (
  entries: List<Entry>,
) {
  expect verdict(:survey, entries.map(entry => entry.trap())) == plain_verdict(entries)
}

fn plain_verdict(entries: [Entry]) -> Text {
  for at, entry in entries {
    tag = entry.tag.written()
    nearby = entries[..at].filter(other => other.area.word == entry.area.word)
    if nearby.any(
      other => other.area.clashes_with(entry.area) or other.tag.clashes_with(entry.tag)
    ) {
      return spelled_two_ways(tag)
    }

    seasons = nearby.filter(other => other.tag.word == entry.tag.word)
    if seasons.sum(other => other.hours()) + entry.hours() >= 8785.0 {
      return "trap {tag} has more hours than a year"
    }
  }

  "accepted"
}

test "a large survey of the costliest traps there can be still adds up" {
  plant = Plant { steam_kj_per_kg: 4000.0, boiler_efficiency: 0.01, fuel_price_per_gj: 1e15 }
  trap = Trap {
    ..sample(hours: 8784.0),
    inlet: pressure(21_800_000),
    return_line: pressure(612),
    orifice: Orifice.millimeters(1000.0),
    connection: none,
  }

  traps = List.filled_by(10_000, i => Trap { ..trap, area: "Line {i % 100}" })
  found = survey(numbered(traps), plant)
  one = estimate(trap, plant).loss
  expect found.traps.size == 10_000 and found.areas.size == 100
  expect is_near(found.total.loss.cost, 10_000.0 * one.cost)
  expect found.areas.all((_, area) => is_near(area.loss.cost, 100.0 * one.cost))
}

type Area = north | south | yard

test "totals match adding up each area's traps" (drawn: List<(Trap, Area, Orifice)>, plant: Plant) {
  traps = drawn
    .map(((trap, area, orifice)) => Trap { ..fitted(trap, orifice), area: area.name })
    .filter(trap => trap.refusal() is none)

  found = survey(numbered(traps), plant)
  expect found.traps == traps.map(trap => estimate(trap, plant))
  expect found.total == plain_loss(traps, plant)
  for area in Area.all {
    inside = traps.filter(trap => trap.area == area.name)
    expect found.areas.has(area.name) == not inside.is_empty()
    if found.areas.get(area.name) is some(total) { expect total == plain_loss(inside, plant) }
  }
}

// What these traps lose together, added up a part at a time.
fn plain_loss(traps: [Trap], plant: Plant) -> Estimate {
  losses = traps.map(trap => estimate(trap, plant).loss)
  Estimate {
    loss: Loss {
      live_kg: losses.sum(loss => loss.live_kg),
      flash_kg: losses.sum(loss => loss.flash_kg),
      energy_gj: losses.sum(loss => loss.energy_gj),
      cost: losses.sum(loss => loss.cost),
    },
    is_assumed: traps.any(trap => trap.orifice?.is_assumed == true),
  }
}

// Rounding is likeliest to show in a step of one pascal, at a row of the steam table or where the
// flow chokes.
test "no loss rises as the pressures close in, a pascal at a time" {
  (inlet, return_line) =
    each((801_325, 101_325), (801_325, 400_000), (801_325, 740_000), (21_800_000, 21_798_000))
  var trap = Trap { ..sample(), inlet: pressure(inlet), return_line: pressure(return_line) }
  for step in 0..2000 {
    before = estimate(trap, gas_fired).loss
    if step % 2 == 0 {
      trap.inlet = pressure(trap.inlet.pascals - 1)
    } else {
      trap.return_line = pressure(trap.return_line.pascals + 1)
    }

    saved = before - estimate(trap, gas_fired).loss
    expect parts(saved).all(part => part >= 0.0)
  }
}

test "easing one trap's pressures lowers its area's total and the survey's, and no other" {
  traps = numbered([sample(), sample(area: "Yard"), sample()])
  eased = Trap { ..traps[2], inlet: Pressure.bar_gauge(6.0), return_line: Pressure.bar_gauge(1.0) }
  before = survey(traps, gas_fired)
  after = survey([traps[0], traps[1], eased], gas_fired)
  expect parts(before.total.loss - after.total.loss).all(part => part > 0.0)
  expect parts(before.areas["Dryers"].loss - after.areas["Dryers"].loss).all(part => part > 0.0)
  expect after.areas["Yard"] == before.areas["Yard"]
}

fn parts(loss: Loss) -> [F64; 4] { [loss.live_kg, loss.flash_kg, loss.energy_gj, loss.cost] }

fn pressure(pascals: Int) -> Pressure { Pressure.bar_absolute(F64(pascals) / 1e5) }

test "an efficiency at either end of its range is accepted, and priced" {
  (efficiency, cost) = each((0.01, "586411.21"), (1.2, "4886.76"))
  plant = Plant { ..gas_fired, boiler_efficiency: try Efficiency.of(efficiency) }
  expect estimate(sample(), plant).loss.cost.to_fixed(2) == cost
}

test "an efficiency, a fuel price or a number of hours that's just past its range is out of it" {
  expect Efficiency.of(0.0099) is none and Efficiency.of(1.2001) is none
  expect Price.of(1e15) is not none and Price.of(1e15 + 1.0) is none
  expect Hours.of(8784.001) is none
}

test "a smaller pressure difference at a higher inlet pressure can lose more" {
  (inlet, return_line) = (Pressure.bar_gauge(20.0), Pressure.bar_gauge(15.0))
  trap = Trap { ..sample(), inlet, return_line }
  expect printed(trap) == "309082 kg live, 31332 kg flash, 919.1 GJ, cost 11488.98"
  expect estimate(trap, gas_fired).loss.cost > estimate(sample(), gas_fired).loss.cost
}

test "an area's name may be empty, and then clashes with one that's only white space" {
  traps = [sample(area: ""), sample("D-2", area: " ")]
  expect verdict(:survey, traps[..1]) == "accepted"
  expect verdict(:survey, traps) == "trap D-2 has a tag or area that's spelled two ways"
}

test "a zero-width space isn't white space, so it makes another area" {
  traps = [sample(), sample("D-2", area: "Dryers\u{200b}")]
  expect survey(traps, gas_fired).worst_first().map(area => "{area}") == [
    "Dryers: 586.4 GJ, cost 7330.14, 50.0% of the loss",
    "Dryers\u{200b}: 586.4 GJ, cost 7330.14, 50.0% of the loss",
  ]
}
