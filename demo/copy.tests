import system { FakeLog, FakeStdout }

test "the copy has all the objects" {
  var stdout = FakeStdout.new()
  code = with Console = edit stdout, Log = FakeLog.new() { main() }
  expect code == 0
  expect stdout.out.utf8_lossy() == """
    101 blocks were copied into 13
    A walk of the copy found 1000 objects by their names

    """
}
