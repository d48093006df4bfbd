import system { FakeLog, FakeStdout }

test "the mill is refused at first, and then reported with its flags" {
  var stdout = FakeStdout.new()
  code = with Console = edit stdout, Log = FakeLog.new() { main() }
  expect code == 0
  expect stdout.out.utf8_lossy().lines() == [
    "Refused: trap T-2 has an orifice of unknown size. Assuming nominal sizes instead.",
    "D-1: 157642 kg live, 59548 kg flash, 586.4 GJ, cost 7330.14",
    "D-2: 0 kg live, 0 kg flash, 0.0 GJ, cost 0.00",
    "T-1: 12286 kg live, 4544 kg flash, 45.4 GJ, cost 568.01",
    "T-2: 30470 kg live, 11269 kg flash, 112.7 GJ, cost 1408.67 (orifice assumed)",
    "Dryers: 157642 kg live, 59548 kg flash, 586.4 GJ, cost 7330.14",
    "Tank farm: 42756 kg live, 15813 kg flash, 158.1 GJ, cost 1976.68 (orifice assumed)",
    "Whole mill: 200397 kg live, 75360 kg flash, 744.5 GJ, cost 9306.82 (orifice assumed)",
  ]
}
