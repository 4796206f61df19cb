import system { FakeLog, FakeStdout }

test "each job hears once, as soon as its frames decide it" {
  var stdout = FakeStdout.new()
  code = with Console = edit stdout, Log = FakeLog.new() { main() }
  expect code == 0
  expect stdout.out.utf8_lossy() == """
    frame 2 is holding up 4 jobs
    frame 5 is holding up 3 jobs
    frame 4 failed
      full clip can never start, since frame 4 failed: out of memory
    frame 5 is done
    frame 0 is done
    frame 3 is done
      preview can start, with frames [5, 3]
    frame 1 is done
    frame 2 is done
      intro can start, with frames [0, 1, 2]
      poster can start, with frames [5, 2]
    refused: cell 2 is already filled

    """
}
