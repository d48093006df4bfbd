import system { FakeLog, FakeStdout }

test "the mill is refused at first, and then reported and planned with its flags" {
  var stdout = FakeStdout.new()
  code = with Console = edit stdout, Log = FakeLog.new() { main() }
  expect code == 0
  expect stdout.out.utf8_lossy().lines() == [
    "Refused: trap T-2 has an orifice of unknown size. Assuming nominal sizes instead.",
    "D-1: 157642 kg live, 59548 kg flash, 586.4 GJ, cost 7330.14",
    "D-2: 0 kg live, 0 kg flash, 0.0 GJ, cost 0.00",
    "T-1: 12286 kg live, 4544 kg flash, 45.4 GJ, cost 568.01",
    "T-2: 30470 kg live, 11269 kg flash, 112.7 GJ, cost 1408.67 (orifice assumed)",
    "Dryers: 157642 kg live, 59548 kg flash, 586.4 GJ, cost 7330.14",
    "Tank farm: 42756 kg live, 15813 kg flash, 158.1 GJ, cost 1976.68 (orifice assumed)",
    "Whole mill: 200397 kg live, 75360 kg flash, 744.5 GJ, cost 9306.82 (orifice assumed)",
    "Where the loss is",
    "Dryers: 586.4 GJ, cost 7330.14, 78.8% of the loss (orifice assumed)",
    "Tank farm: 158.1 GJ, cost 1976.68, 21.2% of the loss (orifice assumed)",
    "Plan for a budget of 1000 (orifice assumed)",
    "Chosen D-2: repair 400, saves 0.00 a year, never pays back",
    "Chosen D-1: repair 400, saves 5320.41 a year, pays back in 0.9 months",
    "Deferred T-2: repair 250, saves 1028.35 a year, pays back in 2.9 months (orifice assumed)",
    "Chosen T-1: repair 150, saves 414.65 a year, pays back in 4.3 months",
    "Dryers (orifice assumed): spends 800, pays back in 1.8 months, saves 157642 kg live, 0 kg flash, 425.6 GJ, cost 5320.41",
    "Dryers (orifice assumed): defers 0 kg live, 0 kg flash, 0.0 GJ, cost 0.00",
    "Tank farm (orifice assumed): spends 150, pays back in 4.3 months, saves 12286 kg live, 0 kg flash, 33.2 GJ, cost 414.65",
    "Tank farm (orifice assumed): defers 30470 kg live, 0 kg flash, 82.3 GJ, cost 1028.35 (orifice assumed)",
    "Whole mill (orifice assumed): spends 950, pays back in 2.0 months, saves 169928 kg live, 0 kg flash, 458.8 GJ, cost 5735.06",
    "Whole mill (orifice assumed): defers 30470 kg live, 0 kg flash, 82.3 GJ, cost 1028.35 (orifice assumed)",
  ]
}
