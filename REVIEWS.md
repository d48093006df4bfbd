# Reviews

## 2027-01-07, of commit fd5c14f
**No bug was found.** Six gaps could hurt a user, and are listed below for the owner to decide.

### What was tried
All of it went through a separate program that added the package with `stet add`.
- **Flows:** a few thousand drawn traps, from a vacuum to 217 bar, against README.md's formulas written again in Python. Live steam agreed within 0.1%. Flash steam agreed within 2.4% up to 200 bar, and was up to 26% off above that, for a drop of 0.17 bar at 216.7. The constants were copied from the package, so they're still unchecked against their sources.
- **Plans and shares:** 5,000 drawn surveys with many ties, repeated tags, guesses, free repairs and free fuel, against a model written from the tickets. Every order, choice, share, overall total and flag agreed.
- **Edges:** hours and a fuel price of −0, readings that aren't finite, equal pressures, a budget of 0, blank tags, and the costliest trap that the ranges allow.
- **The ban and the flags:** assuming from a constant, a default, a stored function and another module, and with a misspelled `limits` path. Clearing a flag by `..`, `replace`, JSON and `sum`. None of them builds.
- **Size:** 200,000 records that all tie, that are all one trap, and that have long names. None took over 10 s, with reading and printing.
- README.md's three examples print what it says, and an importer's `stet prove deps` passes.

### For the owner to decide
README.md or NOTES.md allows each of these. Unless it says otherwise, each trap is README.md's D-1 at its plant, with a repair cost of 400.

1. **Rounding can settle a tie, and so change which trap is repaired.** Plan L (8000 hours, repair cost 400) and S (1500 hours, repair cost 75) with a budget of 400. Their paybacks are exactly equal on paper, so the larger saving should win, and L would save 5320.41. The plan chooses S and defers L, in either survey order, and saves 997.58. The paybacks come out as 0.9021868879192805 and 0.9021868879192806. Of 105 such pairs, from 1000 to 8000 hours in steps of 500, 26 put the smaller saving first. Areas do it too: X with traps of 1000, 2000 and 6000 hours is listed after a later Y with the same three in reverse. Should figures that are equal on paper tie?
2. **A record that's entered twice doubles its trap's saving, with no warning.** D-1 twice is one repair that "saves 10640.81 a year, pays back in 0.5 months", from 16,000 hours in one year. Two different traps with blank tags in one area merge in the same way, and only one repair is paid for. Should a trap's records be refused if they add up to over 8784 hours, and should a plan refuse a blank tag?
3. **An area that's spelled two ways is split, which can change the worst area.** With D-1 in "Dryers", another in "dryers" and a 3.5 mm trap in "Presses", Presses leads with 40.5%, though the dryers lose 59.5%. A trailing space splits an area too, and the two look the same in print. If it falls between one trap's two records, the plan pays for that trap twice, and spends 800. Only NOTES.md says that names are matched exactly. Should names that differ just in case or spaces be refused?
4. **A mistyped budget can become no limit.** `plan(traps, plant, Money.of(number))` builds, and with a number of −5 it plans as if there were no budget. README.md warns of this. Should a plan with no limit have to be asked for by name?
5. **A guess can lose its flag.** `Orifice.millimeters(orifice.diameter)` of an assumed orifice gives the same loss with no flag, as would happen to a survey that's saved by its diameters and loaded again. README.md warns of this, and the owner knows of it. Is the warning enough?
6. **A slip in a reading can still get a confident figure.** With no connection recorded, 3 inches in place of 3 mm costs 4729113.19 and not 7330.14, and the pipe's own ½ inch on DN15 costs 131364.26. The owner accepted both. But a blowing trap whose inlet pressure was copied into its return pressure is accepted too, and prints just as a plugged one does. Its repair "never pays back", so it's deferred. Should an open trap with equal pressures be refused, as one with swapped pressures is?
