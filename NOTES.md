# Notes

## Open questions about the spec
- **What is "the nominal size for the trap's connection"?** It's taken as a typical orifice for a trap with that connection, such as 3 mm for DN15, and not as the pipe's own bore, which would give 25 times the loss. No standard fixes these sizes, so the owner should confirm them.
- **How much condensate passes a failed trap?** The survey doesn't record it. Traps are taken to be sized at three times their load, so condensate takes a third of the opening and live steam the rest. That's AM0017's figure for drip and tracer traps. For a process trap, such as a dryer's, it gives 56% more live steam than AM0017 would. Should a trap record its duty?
- **Which method should the figures follow?** The spec names none, so README.md gives the one chosen. Its AM0017, IEC 60534 and IAPWS constants, and the steam table rows in the tests, were written without those documents at hand. Check them against the originals before an audit cites them.
- **Should flash steam count toward the energy and cost?** It all does, though a healthy trap makes flash steam too, so a repair may save less than the cost shown. It's 27% of the cost in README.md's example. The fixed water density also overstates it above 7 bar, by about 35% at 200 bar. The alternative is to price the two kinds of steam apart.
- **What is "all else being equal" when the pressure difference falls?** The inlet pressure falls, the return pressure rises, or both. A smaller difference at a higher inlet pressure can lose more, since that steam is denser.
- **Is a plugged trap with an unknown orifice refused, or zero?** It's refused, like any trap with an unknown orifice. With an assumed orifice it's zero, and flagged.
- **Is a number taken out of an estimate a "result" that has to carry the flag?** It's taken not to be, so an estimate's `loss` and an orifice's `diameter` are bare numbers. A report that prints `loss.cost` shows a guess with no flag, unless it adds one. README.md says where the flag stops. Flagging them too would change the interface.

## Rules that must always hold
1. A plugged trap shows no loss.
2. No loss rises when the pressure difference falls and all else stays the same, whether it's a trap's or a total.
3. A trap whose orifice is unknown is refused, unless my program asked for the nominal size. No program gets a nominal size without that call, and I can ban it.
4. A figure is flagged exactly when it rests on an assumed orifice, whether it's a trap's or a total.
5. Every trap counts once, in its own area and in the survey's total.
6. No loss is negative, infinite or not a number, and a trap that passes steam for an hour never shows zero.
7. No loss above zero is ever worked out from an orifice that's as wide as its trap's recorded connection.
8. Every accepted trap with an assumed orifice is estimated at the nominal size for the connection that it records.

## Other rules
- A trap whose inlet and return pressures are equal is accepted, and loses nothing.
- Pressures are rounded to the nearest pascal. Gauge pressures are above a standard atmosphere.
- A printed loss that's above zero, but would round to zero, is shown as "<1 kg", "<0.1 GJ" or "cost <0.01".
- Areas are matched by their exact names, so "Dryers" and "dryers" are two areas.
- A tag only names a trap in a refusal. Two records with the same tag both count, since one trap may be recorded for two seasons.
