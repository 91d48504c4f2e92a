import system { FakeLog, FakeStdout }

test "the demo prints a capped plan, and marks the uncapped one" {
  var stdout = FakeStdout.new()
  code = with Console = edit stdout, Log = FakeLog.new() { main() }
  expect code == 0
  expect stdout.out.utf8_lossy() == """
    Day    Ca mL   Alk mL    Mg mL   Ca ppm  Alk dKH   Mg ppm
      1    129.7     56.6    217.0    400.0      7.2   1230.0
      2    110.7     51.3    187.0    416.5      8.1   1272.9
      3     75.7     30.2    187.0    430.0      8.5   1322.9  change 30 L first
      4     21.6     18.9    119.4    430.0      8.5   1350.0
      5     21.6     18.9      4.3    430.0      8.5   1350.0
    At its targets after 4 days.

    UNCAPPED: a level may swing by more than is safe.
    Day    Ca mL   Alk mL    Mg mL   Ca ppm  Alk dKH   Mg ppm
      1     21.6    188.7      4.3    430.0      8.5   1350.0
    At its targets after 1 day.

    """
}

test "the demo says when a plan ends off the targets that it began at" {
  consumption = Levels { ..tank.consumption, magnesium: 0.0 }
  settled = Tank { ..tank, tested: tank.target, consumption }
  change = WaterChange {
    day: 2,
    liters: 40.0,
    salt_mix: Levels { ..tank.target, magnesium: 1400.0 },
  }

  plan = reef.plan(Request { tank: settled, water_changes: [change] })

  var stdout = FakeStdout.new()
  with Console = edit stdout { print_plan(plan) }
  expect stdout.out.utf8_lossy()
    .ends_with("At its targets after 0 days.\nNot at its targets by the end of this schedule.\n")
}
