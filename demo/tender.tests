import system { FakeLog, FakeStdout }

test "the tender prints what the README shows" {
  var stdout = FakeStdout.new()
  code = with Console = edit stdout, Log = FakeLog.new() { main() }
  expect code == 0
  expect stdout.out.utf8_lossy() == """
    Alder: 1 to 3, with points [80, 85, 75] and a total of 82
    Birch: 1 to 3, with points [100, 70, 50] and a total of 80
    Cedar: 1 to 3, with points [200/3, 90, 100] and a total of 245/3
    Dogwood: 4 to 4, with points [625/8, 60, 0] and a total of 245/4
    Cedar wins just past 9/23, 1/2, 5/46
    Alder: best 1 at price 40.0%, quality 50.0%, days 10.0%; worst 3 at price 49.0%, quality 30.0%, days 21.0%
    Birch: best 1 at price 70.0%, quality 30.0%, days 0.0%; worst 3 at price 40.0%, quality 50.0%, days 10.0%
    Cedar: best 1 at price 30.0%, quality 30.0%, days 40.0%; worst 3 at price 70.0%, quality 30.0%, days 0.0%
    Dogwood: best 4 at price 40.0%, quality 50.0%, days 10.0%; worst 4 at price 40.0%, quality 50.0%, days 10.0%
    Upset: Cedar at price 39.1%, quality 50.0%, days 10.9%

    """
}
