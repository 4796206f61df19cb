import system { FakeLog, FakeStdout }

test "each job hears once, as soon as its frames decide it" {
  var stdout = FakeStdout.new()
  code = with Console = edit stdout, Log = FakeLog.new() { main() }
  expect code == 0
  expect stdout.out.utf8_lossy() == """
    frame 2 is holding up 4 jobs
    frame 5 is holding up 3 jobs
    frame 4 failed
      full clip can never start
    frame 5 is done
    frame 0 is done
    frame 3 is done
      preview can start
    frame 1 is done
    frame 2 is done
      intro can start
      poster can start
    refused: cell 2 is already filled

    """
}
