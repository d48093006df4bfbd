# traploss
A Stet package for steam trap audits. For each failed trap it estimates a year's live steam, flash steam, energy and cost, and it totals them by area. It also lists the areas that lose the most, and plans which traps to repair. It refuses a trap whose orifice is unknown, unless your program asks it to assume one.

Add it to your project with `stet add PATH/TO/THIS/FOLDER audit/traploss`.

```stet
import audit/traploss { Orifice, Plant, Pressure, Trap }

fn main() {
  plant = Plant { steam_kj_per_kg: 2700.0, boiler_efficiency: 0.8, fuel_price_per_gj: 10.0 }
  trap = Trap {
    tag: "D-1",
    area: "Dryers",
    state: :blowing_through,  // or :leaking, or :plugged
    inlet: Pressure.bar_gauge(7.0),
    return_line: Pressure.bar_gauge(0.5),
    hours_per_year: 8000.0,
    orifice: Orifice.millimeters(3.0),  // or none, if it's unknown
    duty: :drip,  // which is the default, or :process
  }

  survey = traploss.survey([trap], plant)
  for area, total in survey.areas { Console.print("{area}: {total}") }
}
```

That prints `Dryers: 157642 kg live, 59548 kg flash, 586.4 GJ, cost 7330.14`. demo/main.stet is a longer audit, which `stet build demo/main.stet -o tmp/demo` builds.

| Call | What it does |
|-|-|
| `Pressure.bar_gauge`, `bar_absolute`, `psi_gauge`, `psi_absolute` | Make a pressure, or fail outside 0.00612 to 218 bar absolute, the range of the steam table. |
| `Orifice.millimeters`, `inches` | Make a measured orifice, or fail outside 0.1 to 1000 mm. |
| `estimate(trap, plant)` | Returns an `Estimate`, or fails with a `Refusal` that names the trap. |
| `survey(traps, plant)` | Returns an `Estimate` for each of `traps` and `areas`, and their `total`. It fails if a trap or a record is [refused](#refusals). |
| `survey.worst_first()` | Returns an `AreaShare` for each area, to show [where the loss is](#where-the-loss-is). |
| `plan(traps, plant, budget)` | Returns a `Plan` of [repairs](#planning-repairs). The budget is optional. |
| `trap.refusal()` | Says why a trap's estimate would be refused, so that you can list them all. |
| `a.plus(b)`, `Estimate.zero()` | Make totals of your own that keep the flag. |
| `assume_nominal_orifice(trap)` | See below. |

A reading that's out of range fails with a `BadReading`, which holds the number and its unit.

An `Estimate` has the flag `is_assumed`, and a `loss` with `live_kg`, `flash_kg`, `energy_gj` and `cost`.

A `Plant`'s `steam_kj_per_kg` is the heat that turns make-up water into the boiler's steam, from 1500 to 4000 with both included. Hours, repair costs, budgets and a plant's numbers have ranged types, and a value outside the range panics. So check numbers from a file with `Hours.of`, `Money.of`, `KjPerKg.of`, `Efficiency.of` and `Price.of`, which return none instead.

## Where the loss is
A survey can list its areas, worst first. Going on from the example above:

```stet
  leaking = Trap { ..trap, tag: "T-1", area: "Tank farm", state: :leaking }
  for area in traploss.survey([leaking, trap], plant).worst_first() { Console.print("{area}") }
```
```
Dryers: 586.4 GJ, cost 7330.14, 80.0% of the loss
Tank farm: 146.6 GJ, cost 1832.54, 20.0% of the loss
```

Each `AreaShare` has the area's `name`, its `total` and its unrounded `share`, a `Percent` from 0 to 100. That's the area's energy out of the whole survey's. It's the area's share of the cost too, but it still works when fuel is free.

The area with the most energy, unrounded, comes first, and equal areas stay in the order that they first appear. An area that loses nothing is still listed, with a share of 0, even if the whole survey loses nothing. Each share is printed to one decimal by itself, so they needn't add up to 100, and one above zero that would round to zero prints as "<0.1%".

**One assumed orifice flags every share,** since each is out of the whole survey's energy. Every entry then has `is_assumed` set, and prints with "(orifice assumed)". An entry's `total.is_assumed` says whether the guess is in that area.

## Planning repairs
Give every record a `repair_cost`. That and the budget are `Money`, a whole number from 0 to 1,000,000,000,000 in the fuel's currency. Going on from the first example:

```stet
  traps = [
    Trap { ..trap, repair_cost: 400 },
    Trap { ..trap, tag: "D-2", state: :leaking, repair_cost: 150 },
    Trap { ..trap, tag: "D-3", state: :plugged, repair_cost: 300 },
  ]

  plan = traploss.plan(traps, plant, budget: 500)
  if plan.is_assumed { Console.print("This plan rests on an assumed orifice.") }
  for repair in plan.repairs {
    Console.print("{if repair.is_chosen { "Chosen" } else { "Deferred" }} {repair}")
  }

  Console.print("Spends {plan.total.spend}, and saves {plan.total.saving}")
```
```
Chosen D-3: repair 300, saves 0.00 a year, never pays back
Deferred D-1: repair 400, saves 5320.41 a year, pays back in 0.9 months
Chosen D-2: repair 150, saves 1330.10 a year, pays back in 1.4 months
Spends 450, and saves 39410 kg live, 0 kg flash, 106.4 GJ, cost 1330.10
```

Records with the same tag and area are one trap, recorded for several seasons. They make one repair, which is paid for once, and whose place in the survey is its first record's. Its **saving** is their live steam alone, with that steam's energy and cost, since a repaired trap still makes flash steam. Its **payback** in months is 12 × the repair cost ÷ the saving's cost. It never pays back if that cost is zero, or the payback is over 1200 months.

A plan lists every repair, in this order:
1. Traps with a plugged record of more than zero hours, in survey order, since they flood equipment whatever they save. Only these have `is_plugged` set.
2. Those that pay back, shortest payback first, rounded to the nearest millionth of a month. Ties go to the larger saving, and then to survey order. Two paybacks on either side of a rounding step don't tie, however close they are.
3. The rest, in survey order. These are always deferred.

Going down the first two groups, it chooses each repair that costs no more than what's left of the budget. It defers one that costs more, and goes on. With no budget, it chooses them all. **Another set of repairs may save more** for the same budget, as D-1 alone would above. **A larger budget can save less,** too. With D-1 and a plugged trap whose repair costs 450, a budget of 449 repairs D-1, and one of 450 saves nothing.

A budget of none means no limit, so don't pass on what `Money.of` returns unchecked. Write `budget = Money.of(number) else fail …`.

| Type | What it holds |
|-|-|
| `Plan` | `repairs`, the `Totals` of each of `areas` in survey order, their `total`, and `is_assumed`. That's set if any of its traps has an assumed orifice, even a deferred one, since a guess can change what's chosen. |
| `Repair` | `tag`, `area`, the position of its `first_record`, `is_plugged`, `cost`, `saving`, `is_chosen` and `payback_months()`, which is unrounded, or none if it never pays back. The saving is an `Estimate`, and its flag is the repair's. |
| `Totals` | The chosen repairs' `spend` (an i128), `saving` and joint `payback_months()`, and the others' `deferred_saving`. Each saving is flagged if it includes an assumed orifice. The totals have their own `is_assumed` too. With a budget that's the plan's, since a guess in one area can take another's money. With none, it's set if one of the records that they cover has an assumed orifice. |

## Refusals
A trap with several things wrong gets the first of these reasons.

| Reason | When |
|-|-|
| `:unknown_orifice` | Its orifice is none, even if it's plugged. |
| `:stale_guess` | Its orifice was assumed for another connection than the one that it now records, or it now records none, even if it's plugged. |
| `:orifice_too_wide` | It's blowing or leaking, and its measured orifice is as wide as its `connection`, or wider. A connection's width is its DN number in millimeters. |
| `:return_above_inlet` | It's blowing or leaking, and its return pressure is above its inlet pressure. |

**With no connection recorded, an orifice's width isn't checked,** so record one even if you measured the orifice. A slip that still fits the pipe passes too, such as ½ inch (12.7 mm) on DN15.

A survey gets the refusal of its first such trap. If there's none, it's refused at the first record that has one of these, with the first that applies. `estimate` and `trap.refusal()` don't check them.

| Reason | When |
|-|-|
| `:no_tag` | Its tag is empty, or only white space. |
| `:spelled_two_ways` | Its area clashes with an earlier area, or its tag with an earlier tag in its area. Two names clash if they differ, but only in the case of A to Z, or in white space at either end. |
| `:over_a_year` | It takes one trap's hours to 8785 or more. That counts every record with its tag and area, in any state. |

**A repeated record that fits in a year passes,** and counts twice, since it looks like another season of the same trap. **Other misspellings pass too,** so "Dryer" and "Dryers" are two areas, and "D1" and "D-1" are two traps.

A plan gets the refusal that its survey would. If there's none, it's refused at the first record that has one of these, which nothing but a plan checks.

| Reason | When |
|-|-|
| `:no_repair_cost` | Its repair cost is none. |
| `:two_repair_costs` | Its repair cost differs from that of an earlier record with the same tag and area. |

## Unknown orifices
Record the trap with `orifice: none` and its pipe size, such as `connection: :dn20`, and pass it through `assume_nominal_orifice`. Its estimate is then flagged, and so is every total that includes it. A measured orifice is never replaced, and a trap with no connection size is still refused. A guess is good only for the connection that it was made for, which the orifice holds as `assumed_for`. So if you correct a trap's connection later, or copy its orifice to a trap with another, that trap is refused until you pass it through again.

| Connection | DN15 (½") | DN20 (¾") | DN25 (1") | DN32 (1¼") | DN40 (1½") | DN50 (2") |
|-|-|-|-|-|-|-|
| Assumed orifice, mm | 3 | 5 | 7.5 | 9 | 10 | 12.5 |

These are typical sizes and not a standard. Loss goes by the square of the diameter, so a guess can be several times off. To ban the assumption, put this in your package.stet, and a program that calls it won't build:

```
limits src/main.stet
  nobody may use audit/traploss.assume_nominal_orifice
```

## Where the flag stops
The flag is on an `Orifice`, an `Estimate`, an `AreaShare`, a `Plan` and its `Totals`, and your program can't clear it. It isn't on the numbers inside them.
- **An estimate's `loss` has no flag.** `"{found}"` prints "(orifice assumed)", but `"{found.loss}"` and `"{found.loss.cost}"` don't, and nor does a sum that you make of such numbers. Add with `plus`, and if you lay out your own report, put `is_assumed` in it.
- **A `share` has no flag.** Show it with its entry's `is_assumed`, and not its total's, which misses a guess in another area.
- **A payback, a spend and `is_chosen` have no flag.** Show a repair's payback with its saving, and what was chosen with the plan's `is_assumed`. Show any figure of a `Totals` with their own `is_assumed`, and not just their savings', which miss a guess that changed what's chosen.
- **An assumed diameter can be entered again as a measured one.** `Orifice.millimeters(orifice.diameter)` has no flag, since the package can't tell where a number came from. So if you save a survey, save an assumed orifice as unknown, or it will come back as measured.
- **The ban only stops calls of `assume_nominal_orifice`,** in the program that its `limits` line names. It doesn't stop anyone from typing in a guess, even one from the table above.

## The method
P₁ and P₂ are the absolute inlet and return pressures. The steam is taken to be saturated, and Cv = 22.1 × (diameter in inches)². The flows are given for a drip trap.

- **Live steam** is 1.4 × Cv × √(P₁² − P₂²) lb/h, in psi, with P₂ no lower than P₁ ÷ 2, where the flow chokes. That's the Masoneilan formula with the factor that UNFCCC methodology AM0017 gives drip and tracer traps, whose condensate takes up a third of the orifice.
- **Condensate** is a third of 27.3 × Cv × √(900 × drop) kg/h, in bar, by IEC 60534-2-1. The drop is P₁ − P₂, or the drop at which boiling water chokes if that's less. The density is fixed at 900 kg/m³, which overstates the flow by 9% at 60 bar, and by about 35% at 200 bar.
- **Flash steam** is the condensate × (its heat at P₁ − its heat at P₂) ÷ the latent heat at P₂, from the IAPWS saturation equations. All of it counts as lost and is priced, though a healthy trap makes flash steam too, so it's reported apart from live steam.
- **A process trap's** condensate takes up four sevenths of the orifice. So its factor is 0.9, and it loses 9/14 of a drip trap's live steam, and 12/7 of its flash steam.
- **A year's loss** is those rates × the hours × 1 for a trap that's blowing through, 0.25 for a leaking one and 0 for a plugged one.
- **Energy** is the live and flash steam × `steam_kj_per_kg`. **Cost** is the energy ÷ the boiler's efficiency × the fuel's price, and leaves out water and its treatment.

**The constants haven't been checked against their sources.** Those of AM0017, IEC 60534 and IAPWS, and the steam table values in the tests, were written without the documents at hand. Check them before an audit cites them.

## What's proved
These hold for every input and both duties, rounding included.

**Paybacks tie if they round to the same millionth of a month, and other figures only if they're exactly equal as computed.** Savings, or areas' energies, that are equal on paper can differ by a rounding error, which then settles their order. So can paybacks that fall right on a rounding step.

**Losses**
- A plugged trap's steam, energy and cost are all zero.
- No loss above zero comes from an orifice that's as wide as its trap's recorded connection, or wider.
- No part of a trap's loss rises when its inlet pressure falls, its return pressure rises, or both. Nor does any part of an area's total or the survey's, if the traps keep their order and none is refused. A smaller pressure difference at a higher inlet pressure can still lose more.
- At any plant, a trap's energy and cost follow from its steam as the method says.
- An accepted trap that isn't plugged, and has an hour or more in service and a pressure difference of a pascal or more, loses some live steam, flash steam and energy. It has a cost too, if fuel costs at least a billionth per GJ.
- Every part of an estimate is a number, and is never negative. A trap's, an area's and a survey's are finite. A plan's savings, and a total that you make with `plus`, aren't proved finite.
- Each area's total is the sum of just its own traps, and the survey's total is the sum of them all. Neither is less than any trap in it. The sums are rounded in the traps' order, so the areas may add up to the survey's total only to the last few digits.

**Flags and refusals**
- An estimate is flagged exactly when its orifice was assumed, and a total exactly when one of its traps is flagged. A flagged estimate prints with "(orifice assumed)". But see [where the flag stops](#where-the-flag-stops).
- Only `assume_nominal_orifice` reads the table of nominal sizes, and it changes nothing but an orifice that wasn't measured. That gets the size for the trap's present connection, or is left unknown if it has none.
- An accepted trap with an assumed orifice loses just what it would with a measured orifice of the nominal size for the connection that it records.
- A trap that's just been given a nominal size is never refused for its orifice.
- A trap is refused exactly when one of [the four reasons](#refusals) holds. A survey is refused exactly when one of its traps is, or one of its records is at fault. The refusal names the first such trap, or else the first such record, and its first reason.
- No accepted survey or plan has a trap with no tag, holds names that clash, or counts a trap for 8785 hours or more. The hours are added and rounded in the records' order.

**Shares**
- Every area of a survey is listed exactly once, with the total that the survey gives it, and nothing else is listed.
- Every share is a number from 0 to 100, and none is larger than one before it.
- A share is the area's energy ÷ the survey's × 100. It's exactly 0 if the area loses no energy, and otherwise exactly 100 if its energy is the whole survey's.
- An area with more energy comes before one with less, and equal areas keep the order of the survey's own area totals.
- An entry is flagged exactly when the survey's total is. A flagged entry prints with "(orifice assumed)".

**Plans**
- A plan never spends more than its budget.
- It never chooses a trap whose records all have zero hours.
- Every record counts in exactly one repair, and every repair has its records' cost and its first record's place.
- A repair saves all of its records' live steam, with the energy and cost of that steam, and no flash steam. No part of that is more than they lose.
- A payback is from 0 to 1200 months, or none. It's 12 × a spend ÷ a saving's cost, wherever that's in this range. That a repair or a total uses the right spend and saving is only tested.
- Going by those paybacks, the repairs are in [the order above](#planning-repairs), and are chosen exactly as it says.
- A plan has just its survey's areas. Each area's spend, saving and deferred saving are the sums of its own repairs, and the plan's are the sums of them all, rounded in the plan's order.
- A repair, a total saving and a plan are each flagged exactly when they include an assumed orifice. A flagged repair prints with "(orifice assumed)".
- With a budget, each area's totals and the overall totals are flagged exactly when the plan is. With none, they're flagged exactly when one of their own records has an assumed orifice.
- If its survey is refused, a plan gets the same refusal. Otherwise it's refused exactly when a repair cost is missing, or differs between one trap's records. The refusal names the first such record, and that reason.

**Readings**
- A pressure is converted to the nearest pascal, and a lower reading in the same unit never gives a higher pressure. A reading in range is accepted.
- An orifice is accepted exactly when it's from 0.1 to 1000 mm, and keeps the size that was read.

**Panics**
- No call into the package panics, once its numbers have passed [the range checks below](#whats-checked-at-run-time).

## What's checked at run time
Hours, repair costs, budgets and a plant's numbers are checked against their ranges where your program builds a `Trap` or a `Plant` or calls `plan`, and one outside its range panics there.

## What's only tested
- The size of the steam flows. Flash fractions are compared with steam table values, and the flows with worked examples and plain versions of the formulas. Nothing has been compared with measurements of real traps.
- That a year's steam is those flows × the hours × the state's share, and the nominal sizes themselves.
- That a process trap loses 9/14 of a drip trap's live steam, and 12/7 of its flash steam.
- That a connection's width is its DN number.
- Which characters count as white space, and which letters' case is ignored. The proofs about tags and clashes use the same library calls for those as the code does.
- The rest of printing: the figures, that a small loss, share, saving or payback isn't shown as zero, that an unflagged estimate, share or repair shows no flag, and the wording of refusals.
- The ends of the range of steam heats, and that a heat of up to 3450 kJ/kg falls outside it if it's given in MJ/kg, Btu/lb or another usual unit. From 3489 kJ/kg up, a heat given in Btu/lb is in range, and passes.
- That areas come in the order that they first appear, in a survey and in a plan. The order of equal areas in a list of shares rests on that.
- That a plan's unflagged totals stay the same, whatever size its assumed orifices turn out to be.
- That paybacks which are equal on paper tie, away from a rounding step.
- That the unrounded shares add up to 100, to the last few digits, if the survey loses any energy.
- That 100,000 traps are planned quickly. It takes about a tenth of a second, and test/large_plan.stet allows five. test/large_shares.stet does the same for a list of 100,000 areas.
- That the ban stops a build, and that another program can't clear a flag, change what a guess was made for, change a survey, a share or a plan, add two `Loss` values with `+`, or reach the nominal table or the flows. The compiler enforces these, and test/ban.sh and test/privacy.sh try each.
