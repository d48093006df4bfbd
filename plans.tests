fn mixed_survey() -> List<Trap> {
  [
    sample("N", hours: 1.0),
    sample("A", duty: :process),
    sample("B", state: :leaking, repair_cost: 150),
    sample("C"),
    sample("P", state: :plugged, repair_cost: 300),
  ]
}

fn tags(repairs: [Repair]) -> Text { repairs.map(repair => repair.tag).join(" ") }

fn chosen(planned: Plan) -> Text { tags(planned.repairs.filter(repair => repair.is_chosen)) }

fn summary(totals: Totals) -> Text {
  months = totals.payback_months()?.to_fixed(1) else "never"
  savings = "saving {printed_cost(totals.saving)}, deferred {printed_cost(totals.deferred_saving)}"
  "spend {totals.spend}, {savings}, payback {months}"
}

// The order of the repairs.

test "plugged traps come first, then the shortest paybacks, and then the rest" {
  repairs = plan(mixed_survey(), gas_fired).repairs
  expect tags(repairs) == "P C B A N"
  expect repairs[2..4].all(repair => "{repair}".ends_with("pays back in 1.4 months"))
}

test "plugged traps, and those that never pay back, keep the order of their first records" {
  traps = [
    sample("Z", hours: 1.0),
    sample("Q", hours: 0.0),
    sample("Y", hours: 2.0),
    sample("P", state: :plugged, hours: 700.0),
    sample("P"),
    sample("Q", state: :plugged),
    sample("Z", hours: 0.0),
  ]

  expect tags(plan(traps, gas_fired).repairs) == "Q P Z Y"
}

test "a trap that's plugged in any season comes first, and still saves its other seasons" {
  plugged = Trap { ..summer(), state: :plugged }
  seasons: List<Trap> = each([winter(), plugged], [plugged, winter()])
  repairs = plan([sample("C")] + seasons, gas_fired).repairs
  expect tags(repairs) == "D-1 C" and printed_cost(repairs[0].saving) == "3325.25"
}

test "a plugged season with no hours doesn't move a trap up" {
  traps = [Trap { ..summer(), state: :plugged, hours_per_year: 0.0 }, winter(), sample("C")]
  expect tags(plan(traps, gas_fired).repairs) == "C D-1"
}

test "equal paybacks go by the larger saving, and then by survey order" {
  leaking = sample("L", state: :leaking, repair_cost: 100)
  repairs = plan([leaking, sample("C"), sample("E")], gas_fired).repairs
  expect tags(repairs) == "C E L"
  expect repairs.all(repair => repair.payback_months() == repairs[0].payback_months())
}

test "paybacks that are equal on paper go by the larger saving, and an hour more breaks the tie" {
  (hours_per_year, order, first, saved) =
    each((1500.0, "L S", "L", "5320.41"), (1501.0, "S L", "S", "998.24"))
  traps: List<Trap> = [sample("S", hours: hours_per_year, repair_cost: 75), sample("L")]
  planned = plan(each(traps, traps.reversed()), gas_fired, 400)
  expect tags(planned.repairs) == order and chosen(planned) == first
  expect printed_cost(planned.total.saving) == saved
}

// A trap whose repair pays back in this many months. Its saving goes by its repair cost.
fn paying_in(tag: Str, repair_cost: Money, months: F64) -> Trap {
  trap = sample(tag, repair_cost: repair_cost)
  Trap { ..trap, hours_per_year: 8000.0 * plain_payback(repair_of(trap)) / months }
}

test "paybacks tie if they round to the same millionth of a month, and are read unrounded" {
  (sooner, later, order) = each(
    (0.999_999_51, 1.000_000_49, "L S"),
    (1.000_000_49, 1.000_000_51, "S L"),
    (0.999_999_49, 0.999_999_51, "S L"),
  )

  repairs = plan([paying_in("S", 75, sooner), paying_in("L", 400, later)], gas_fired).repairs
  expect tags(repairs) == order
  for repair in repairs {
    expect agrees(try repair.payback_months(), if repair.tag == "S" { sooner } else { later })
  }
}

type Multiple = Int where 1 <= it <= 16
type HoursStep = Int where 1 <= it <= 549

// A repair whose hours and cost are both scaled pays back just as soon, on paper. All of these do
// pay back, since an hour saves over 0.40 and costs at most 12.
test "any repairs whose paybacks are equal on paper go by the larger saving" (
  multiples: List<Multiple>,
  hours: HoursStep,
  cost: Hundreds,
  duty: Duty,
) {
  traps = multiples.map(
    multiple => sample("T", hours: F64(multiple * hours), repair_cost: multiple * cost, duty: duty)
  )

  repairs = plan(numbered(traps), gas_fired).repairs
  months = repairs.map(repair => repair.payback_months()?.to_fixed(6))

  // They needn't tie if they fall on either side of a rounding step.
  if months.all(rounded => rounded == months[0]) {
    expect repairs.map(repair => (-multiples[repair.first_record], repair.first_record)).is_sorted()
  }
}

// What's chosen.

test "with no budget, every repair is chosen but those that never pay back" {
  expect chosen(plan(mixed_survey(), gas_fired)) == "P C B A"
}

test "a repair that costs more than what's left is deferred, and the plan goes on" {
  (budget, expected) = each(
    (0, ""),
    (299, "B"),
    (500, "P B"),
    (699, "P B"),
    (700, "P C"),
    (1_000_000_000_000, "P C B A"),
  )

  planned = plan(mixed_survey(), gas_fired, budget)
  expect chosen(planned) == expected and tags(planned.repairs) == "P C B A N"
}

test "a budget of nothing covers a free repair, unless it never pays back" {
  traps = [
    sample("N", hours: 0.0, repair_cost: 0),
    sample("F", repair_cost: 0),
    sample("P", state: :plugged, repair_cost: 0),
  ]

  expect chosen(plan(traps, gas_fired, 0)) == "P F"
}

test "a plugged trap with no hours doesn't count as plugged, and is deferred" {
  budget: Money? = each(some(Money(450)), none)
  idle = sample("P", state: :plugged, hours: each(0.0, -0.0), repair_cost: 450)
  planned = plan([idle, sample()], gas_fired, budget)
  expect tags(planned.repairs) == "D-1 P" and chosen(planned) == "D-1"
  expect not planned.repairs[1].is_plugged
  expect planned.total.spend == 400 and printed_cost(planned.total.saving) == "5320.41"
}

test "a plugged trap with any hours comes first, so a larger budget can save less" {
  traps = [sample("P", state: :plugged, hours: each(1.0, 5e-324), repair_cost: 450), sample()]
  planned = plan(traps, gas_fired, 450)
  expect tags(planned.repairs) == "P D-1" and chosen(planned) == "P"
  expect planned.total.spend == 450 and printed_cost(planned.total.saving) == "0.00"
  expect printed_cost(plan(traps, gas_fired, 449).total.saving) == "5320.41"
}

test "shares count flash steam, so the worst area needn't have the most to save" {
  orifice = Orifice.millimeters(3.5)
  traps = [sample(), Trap { ..sample("P-1", area: "Presses", duty: :process), orifice }]
  expect printed_list(traps) == [
    "Presses: 747.6 GJ, cost 9344.74, 56.0% of the loss",
    "Dryers: 586.4 GJ, cost 7330.14, 44.0% of the loss",
  ]

  planned = plan(traps, gas_fired, 400)
  expect tags(planned.repairs) == "D-1 P-1" and chosen(planned) == "D-1"
  expect planned.repairs.map(repair => printed_cost(repair.saving)) == ["5320.41", "4655.35"]
}

// Totals.

test "a plan of no traps has no repairs and no areas, spends nothing and isn't flagged" {
  planned = plan([], gas_fired)
  expect planned.repairs.is_empty() and planned.areas.is_empty()
  expect planned.total.spend == 0 and not planned.is_assumed
}

test "a plan totals what it spends, saves and defers" {
  traps = mixed_survey()
  expect summary(plan(traps, gas_fired).total)
    == "spend 1250, saving 10070.77, deferred 0.67, payback 1.5"
  expect summary(plan(traps, gas_fired, 500).total)
    == "spend 450, saving 1330.10, deferred 8741.33, payback 4.1"
  expect summary(plan(traps, gas_fired, 700).total)
    == "spend 700, saving 5320.41, deferred 4751.03, payback 1.6"
  expect summary(plan(traps, gas_fired, 0).total)
    == "spend 0, saving 0.00, deferred 10071.43, payback never"
}

test "a trap is paid for once, however many seasons it's recorded for" {
  expect summary(plan([winter(), summer()], gas_fired).total)
    == "spend 400, saving 3824.04, deferred 0.00, payback 1.3"

  apart = plan([winter(), Trap { ..summer(), area: "Yard" }], gas_fired)
  expect apart.repairs.size == 2 and apart.total.spend == 800
  expect apart.areas.values().map(area => area.spend) == [400, 400]
}

test "a plan's total may never pay back, though one of its repairs does" {
  planned = plan([sample("P", state: :plugged, repair_cost: 600_000), sample()], gas_fired)
  expect chosen(planned) == "P D-1"
  expect planned.repairs[1].payback_months()?.to_fixed(1) == "0.9"
  expect summary(planned.total) == "spend 600400, saving 5320.41, deferred 0.00, payback never"
}

// Flags.

// D-1, and a G that costs as much to repair.
fn rivals(orifice: Orifice? = none) -> List<Trap> {
  rival = Trap { ..sample("G", area: "Tank farm"), orifice, connection: :dn20 }
  [sample(), assume_nominal_orifice(rival)]
}

// The flags of the chosen saving and the deferred one.
fn saving_flags(totals: Totals) -> (Bool, Bool) {
  (totals.saving.is_assumed, totals.deferred_saving.is_assumed)
}

// The flags of Dryers' totals, Tank farm's and the whole plan's.
fn area_and_overall_flags(planned: Plan) -> List<Bool> {
  (planned.areas.values() + [planned.total]).map(totals => totals.is_assumed)
}

test "a deferred guess flags the deferred savings that include it, and the plan" {
  guess = with_guess(sample("G", area: "Tank farm", repair_cost: 2000), :dn20)
  planned = plan([guess, sample("C")], gas_fired, 400)
  expect tags(planned.repairs) == "C G" and chosen(planned) == "C"
  expect planned.areas.keys() == ["Tank farm", "Dryers"]
  expect summary(planned.total) == "spend 400, saving 5320.41, deferred 14778.90, payback 0.9"
  expect saving_flags(planned.total) == (false, true)
  expect saving_flags(planned.areas["Tank farm"]) == (false, true)
  expect saving_flags(planned.areas["Dryers"]) == (false, false)
  expect planned.is_assumed
}

test "a chosen guess flags the chosen savings that include it, and the plan" {
  guess = with_guess(sample("G", area: "Tank farm", repair_cost: 2000), :dn20)
  planned = plan([guess, sample("C")], gas_fired)
  expect saving_flags(planned.total) == (true, false)
  expect saving_flags(planned.areas["Tank farm"]) == (true, false)
  expect saving_flags(planned.areas["Dryers"]) == (false, false)
  expect planned.is_assumed
}

test "an area that loses the budget to a guess can be told from one that loses it to a fact" {
  guessed = plan(rivals(), gas_fired, 400).areas["Dryers"]
  known = plan(rivals(Orifice.millimeters(5.0)), gas_fired, 400).areas["Dryers"]
  expect summary(guessed) == "spend 0, saving 0.00, deferred 5320.41, payback never"
  expect summary(known) == summary(guessed)
  expect guessed.is_assumed and not known.is_assumed
}

test "with a budget, a guess flags all the totals, but no saving or repair that leaves it out" {
  planned = plan(rivals(), gas_fired, 400)
  expect chosen(planned) == "G" and printed_cost(planned.total.saving) == "14778.90"
  expect area_and_overall_flags(planned) == [true, true, true]
  expect saving_flags(planned.areas["Dryers"]) == (false, false)
  expect planned.repairs.map(repair => repair.saving.is_assumed) == [true, false]
  expect area_and_overall_flags(plan(rivals(), gas_fired, each(0, 1_000_000))) == [true, true, true]
}

test "with no budget, a guess flags only the totals that cover it" {
  planned = plan(rivals(), gas_fired)
  expect chosen(planned) == "G D-1" and area_and_overall_flags(planned) == [false, true, true]
}

test "a plan with a budget and no guess has nothing flagged" {
  planned = plan(rivals(Orifice.millimeters(2.0)), gas_fired, 400)
  expect chosen(planned) == "D-1" and planned.areas["Dryers"].spend == 400
  expect area_and_overall_flags(planned) == [false, false, false] and not planned.is_assumed
}

// Drawn plans.

// Few tags, areas, hours and costs, so that drawn records often share a trap, tie or fill a budget.
type Tag = a | b | c | d
type Hundreds = Int where 0 <= it <= 12
type Season = Int where 0 <= it <= 4
data Record { tag: Tag, area: Area, state: State, duty: Duty, season: Season, is_guessed: Bool }

fn Record.trap(self, costs: [Hundreds; 4]) -> Trap {
  trap = sample(
    @tag.name,
    area: @area.name,
    state: @state,
    hours: [0.0, 1.0, 2000.0, 4000.0, 8000.0][@season],
    repair_cost: 100 * costs[(Int(@tag) + Int(@area)) % 4],
    duty: @duty,
  )

  if @is_guessed { with_guess(trap) } else { trap }
}

// Leaves out each record that would take its trap past a year.
fn within_a_year(traps: [Trap]) -> List<Trap> {
  var kept = List<Trap>()
  for trap in traps {
    own = kept.filter(other => other.tag == trap.tag and other.area == trap.area)
    if own.sum(other => other.hours_per_year) + trap.hours_per_year < 8785.0 { kept.push(trap) }
  }

  kept
}

test "any plan matches one that's worked by hand" (
  records: List<Record>,
  costs: [Hundreds; 4],
  hundreds: Hundreds?,
) {
  drawn = records.map(record => record.trap(costs))
  traps = within_a_year(drawn)
  budget: Money? = if hundreds is some(count) { 100 * count } else { none }
  if traps.size < drawn.size {
    expect plan(drawn, gas_fired, budget) fails Refusal { reason: :over_a_year, .. }
  }

  planned = plan(traps, gas_fired, budget)

  expected = plain_plan(traps, budget)
  expect planned.repairs == expected
  expect planned.total == plain_plan_totals(expected, traps)
  expect planned.is_assumed == traps.any(trap => trap.orifice?.is_assumed == true)

  var names = List<Text>()
  for trap in traps { names.push_unique(trap.area) }
  expect planned.areas.keys() == names
  for name, area in planned.areas {
    deciding = traps.filter(trap => budget is not none or trap.area == name)
    expect area == plain_plan_totals(expected.filter(repair => repair.area == name), deciding)
  }
}

// Any of these fits the DN15 connection that drawn records have.
type TrueSize = F64 where 0.1 <= it <= 14.9

test "measuring the guessed orifices changes no totals that weren't flagged" (
  records: List<Record>,
  costs: [Hundreds; 4],
  measured_area: Area,
  sizes: [TrueSize; 5],
) {
  // One area has no guess of its own, or every area would usually be flagged anyway.
  traps = within_a_year(records.map(record => {
    Record { ..record, is_guessed: record.is_guessed and record.area != measured_area }.trap(costs)
  }))

  var surveyed_again = copy traps
  for at, edit trap in surveyed_again {
    if trap.orifice?.is_assumed == true { trap.orifice = Orifice.millimeters(sizes[at % 5]) }
  }

  budgets: List<Money?> = [none, 0, 100, 300, 600, 1200, 2400]
  for budget in budgets {
    guessed = plan(traps, gas_fired, budget)
    known = plan(surveyed_again, gas_fired, budget)
    expect guessed.total.is_assumed or guessed.total == known.total
    for name, area in guessed.areas { expect area.is_assumed or area == known.areas[name] }
  }
}

// The plain model that they're compared with.

// The plan as an auditor would make it, a group at a time.
fn plain_plan(traps: [Trap], budget: Money?) -> List<Repair> {
  repairs = plain_repairs(traps)
  open = repairs.filter(repair => not repair.is_plugged)
  paying = open
    .filter(repair => plain_payback(repair) <= 1200.0)
    .sorted_by(repair => -repair.saving.loss.cost)
    .sorted_by(repair => plain_payback(repair).to_fixed(6).pad_start(11))

  var planned = List<Repair>(), spent = 0
  for repair in repairs.filter(repair => repair.is_plugged) + paying {
    is_chosen = spent + repair.cost <= (budget else Int.max_value())
    if is_chosen { spent += repair.cost }
    planned.push(Repair { ..repair, is_chosen })
  }

  planned + open.filter(repair => plain_payback(repair) > 1200.0)
}

fn plain_repairs(traps: [Trap]) -> List<Repair> {
  var repairs = List<Repair>()
  for at, trap in traps {
    if repairs.any(repair => repair.tag == trap.tag and repair.area == trap.area) { continue }
    records = traps.filter(other => other.tag == trap.tag and other.area == trap.area)
    repairs.push(Repair {
      tag: trap.tag,
      area: trap.area,
      first_record: at,
      is_plugged: records.any(record => record.state is :plugged and record.hours_per_year != 0.0),
      cost: trap.repair_cost else panic("every drawn record has a cost"),
      saving: plain_sum(records.map(plain_saving)),
      is_chosen: false,
    })
  }

  repairs
}

fn plain_saving(trap: Trap) -> Estimate {
  live_kg = estimate(trap, gas_fired).loss.live_kg
  energy_gj = live_kg * 2700.0 / 1e6
  loss = Loss { live_kg, flash_kg: 0.0, energy_gj, cost: energy_gj / 0.8 * 10.0 }
  Estimate { loss, is_assumed: trap.orifice?.is_assumed == true }
}

// `deciding` is the records that have a say in these repairs.
fn plain_plan_totals(repairs: [Repair], deciding: [Trap]) -> Totals {
  made = repairs.filter(repair => repair.is_chosen)
  deferred = repairs.filter(repair => not repair.is_chosen)
  Totals {
    spend: made.sum(repair => Int(repair.cost)),
    saving: plain_sum(made.map(repair => repair.saving)),
    deferred_saving: plain_sum(deferred.map(repair => repair.saving)),
    is_assumed: deciding.any(trap => trap.orifice?.is_assumed == true),
  }
}

fn plain_sum(savings: [Estimate]) -> Estimate {
  var loss = no_loss
  for saving in savings { loss = loss + saving.loss }
  Estimate { loss, is_assumed: savings.any(saving => saving.is_assumed) }
}
