import system { FakeLog, FakeStdout }

test "the demo prints a capped plan, and marks the uncapped one" {
  var stdout = FakeStdout.new()
  code = with Console = edit stdout, Log = FakeLog.new() { main() }
  expect code == 0
  expect stdout.out.utf8_lossy() == """
    Day    Ca mL   Alk mL    Mg mL   Ca ppm  Alk dKH   Mg ppm
      1    129.7     56.6    217.0    400.0      7.2   1230.0
      2    110.7     51.3    187.0    416.5      8.1   1272.9
      3     75.7     30.2    187.0    430.0      8.5   1322.9  change 30 L first
      4     21.6     18.9    119.4    430.0      8.5   1350.0
      5     21.6     18.9      4.3    430.0      8.5   1350.0
    At its targets after 4 days.

    UNCAPPED: a level may swing by more than is safe.
    Day    Ca mL   Alk mL    Mg mL   Ca ppm  Alk dKH   Mg ppm
      1     21.6    188.7      4.3    430.0      8.5   1350.0
    At its targets after 1 day.

    """
}
