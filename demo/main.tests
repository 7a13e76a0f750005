import system { FakeLog, FakeStdout }

test "the demo prints a plan for each goal" {
  var stdout = FakeStdout.new()
  code = with Console = edit stdout, Log = FakeLog.new() { main() }
  expect code == 0
  expect stdout.out.utf8_lossy() == """
    Least waiting
      Handouts       done at 10
      Boarding pass  done at 11
      Thesis         done at 41
      People wait 172 minutes in all, down from 551.

    Least lateness
      Report         done at 5
      Invoices       done at 7, late
      Slides         done at 9, late
      The worst is 2 hours late, down from 3.

    Fewest missed deadlines
      Invoices       done at 2
      Slides         done at 4
      Report         done at 9, late
      That misses 1, down from 2.

    Cheapest rejection
      Unit tests     done at 90
      Lint           done at 110
      UI tests       done at 710
      A build takes 1450/3 seconds on average, which saves about 211.6.

    """
}
