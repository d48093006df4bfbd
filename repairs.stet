// Plans which traps to repair, and says what that saves.

part of traploss

// All the records of one trap, which is repaired and paid for once.
pub type Repair {
  pub readonly tag: Text,
  pub readonly area: Text,
  pub readonly first_record: Size,  // Its position in the survey.
  pub readonly is_plugged: Bool,    // In any of its records.
  pub readonly cost: Money,
  pub readonly saving: Estimate,  // Its flag is the repair's.
  pub readonly is_chosen: Bool,   // It's deferred otherwise.
}

// Anything that would take longer than this never pays back.
pub type Months = F64 where 0.0 <= it <= 1200.0

// Returns none if the repair never pays back.
pub fn Repair.payback_months(self) -> Months? { payback(@cost, @saving) }

fn payback(spend: i128, saving: Estimate) -> Months? {
  if saving.loss.cost == 0.0 { return none }
  Months.of(12.0 * F64(spend) / saving.loss.cost)
}

pub Repair is Shown {
  fn text(self) -> Text {
    flag = if @saving.is_assumed { " (orifice assumed)" } else { "" }
    pays_back = match @payback_months() {
      some(months) => "pays back in {figure(months, 1)} months"
      none => "never pays back"
    }

    "{@tag}: repair {@cost}, saves {figure(@saving.loss.cost, 2)} a year, {pays_back}{flag}"
  }
}

// What an area's repairs come to, or a whole plan's. The spend and the saving are the chosen ones'.
pub type Totals {
  pub readonly spend: i128,  // With no budget, ten million repairs could overflow an Int.
  pub readonly saving: Estimate,
  pub readonly deferred_saving: Estimate,
}
  claim @spend >= 0

// Returns the chosen repairs' joint payback, or none if they never pay back.
pub fn Totals.payback_months(self) -> Months? { payback(@spend, @saving) }

fn Totals.zero() -> Totals {
  Totals { spend: 0, saving: Estimate.zero(), deferred_saving: Estimate.zero() }
}

fn Totals.plus(self, repair: Repair) -> Totals {
  proved require @spend <= 1 << 100

  if repair.is_chosen {
    Totals { ..self, spend: @spend + repair.cost, saving: @saving.plus(repair.saving) }
  } else {
    Totals { ..self, deferred_saving: @deferred_saving.plus(repair.saving) }
  }
}

pub type Plan {
  pub readonly repairs: List<Repair>,
  pub readonly areas: Map<Text, Totals>,  // In the order that they first appear in the survey.
  pub readonly total: Totals,

  // A deferred trap's assumed orifice sets this too, since a guess can change what's chosen.
  pub readonly is_assumed: Bool,
}

// Returns every trap's repair, the most pressing first, and chooses those that the budget covers.
// It's refused as the survey would be, and otherwise at the first record whose repair cost is
// missing, or isn't the one that its trap already has.
pub fn plan(traps: [Trap], plant: Plant, budget: Money? = none) -> Plan fails Refusal {
  surveyed = survey(traps, plant)
  savings = surveyed.traps.map(loss => loss.live_steam_alone(plant))
  var repairs = gather_repairs(traps, savings).values().sorted_by(repair => repair.rank())
  choose(edit repairs, budget)

  (areas, total) = total_up(repairs, surveyed.areas.keys())
  Plan { repairs, areas, total, is_assumed: surveyed.total.is_assumed }
}

// A repaired trap still makes flash steam, so this is all that a repair saves.
fn Estimate.live_steam_alone(self, plant: Plant) -> Estimate {
  proved require is_sane(@loss)

  Estimate { loss: priced(@loss.live_kg, 0.0, plant), is_assumed: @is_assumed }
}

// Makes one repair for each tag and area, from the records and what each of them would save.
fn gather_repairs(traps: [Trap], savings: [Estimate]) -> Map<(Text, Text), Repair> fails Refusal {
  proved require savings.size == traps.size

  var repairs = Map<(Text, Text), Repair>()
  for at, trap in traps {
    cost = trap.repair_cost else fail Refusal { tag: trap.tag, reason: :no_repair_cost }
    edit repair = repairs.get_or_insert((trap.tag, trap.area), Repair {
      tag: trap.tag,
      area: trap.area,
      first_record: at,
      is_plugged: false,
      cost,
      saving: Estimate.zero(),
      is_chosen: false,
    })

    if repair.cost != cost { fail Refusal { tag: trap.tag, reason: :two_repair_costs } }
    if trap.state is :plugged { repair.is_plugged = true }
    repair.saving = repair.saving.plus(savings[at])
  }

  repairs
}

// A plan is in the order of these. Plugged traps lead, since they flood equipment whatever they
// save. Next come those that pay back, by the shortest payback and then the larger saving. Survey
// order settles the rest.
fn Repair.rank(self) -> (Int, F64, F64, Size) {
  if @is_plugged { return (1, 0.0, 0.0, @first_record) }
  months = @payback_months() else return (3, 0.0, 0.0, @first_record)
  (2, months, -@saving.loss.cost, @first_record)
}

// Going down the list, chooses each repair that's worth making and fits what's left of the budget.
fn choose(edit repairs: [Repair], budget: Money?) {
  var left = budget
  for edit repair in repairs {
    is_worthwhile = repair.is_plugged or repair.payback_months() is not none
    repair.is_chosen =
      is_worthwhile and (left is none or left is some(money) and repair.cost <= money)
    if repair.is_chosen and left is some(money) { left = money - repair.cost }
  }
}

// Returns the totals of each of these areas, in their order, and of all the repairs.
fn total_up(repairs: [Repair], names: [Text]) -> (Map<Text, Totals>, Totals) {
  var areas = Map<Text, Totals>(), total = Totals.zero()
  for name in names { areas[name] = Totals.zero() }
  for at, repair in repairs {
    invariant total.spend <= at * 1_000_000_000_000
    invariant every _, area in areas { area.spend <= total.spend }

    edit area = areas.get_or_insert(repair.area, Totals.zero())
    area = area.plus(repair)
    total = total.plus(repair)
  }

  (areas, total)
}
