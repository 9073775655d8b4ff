import system { FakeLog, FakeStdout }

test "the demo prints each supplier's range with its weights, and then the nearest upset" {
  var stdout = FakeStdout.new()
  code = with Console = edit stdout, Log = FakeLog.new() { main() }
  expect code == 0
  expect stdout.out.utf8_lossy() == """
    Alder: 1 to 3 (best at 1/2, 3/10, 1/5; worst at 7/20, 7/20, 3/10)
    Birch: 1 to 3 (best at 1/2, 1/2, 0; worst at 1/5, 1/5, 3/5)
    Cedar: 1 to 4 (best at 1/5, 1/5, 3/5; worst at 1/2, 1/2, 0)
    Dogwood: 3 to 4 (best at 1/2, 1/2, 0; worst at 1/2, 3/10, 1/5)
    Alder leads at 1/2, 3/10, 1/5.
    Moving 3/50 of the weight, to 11/25, 9/25, 1/5, makes it a tie.
    Birch wins just past that, at 22003/50000, 18007/50000, 999/5000.

    """
}
