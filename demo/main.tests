import system { FakeLog, FakeStdout }

test "the demo prints what README.md shows" {
  var stdout = FakeStdout.new()
  code = with Console = edit stdout, Log = FakeLog.new() { main() }
  expect code == 0
  expect stdout.out.utf8_lossy() == """
    100001 objects fill 1365 blocks
    The index has 19287 bins, in 1280 bytes
    caption/42: 37 bytes, after reading 1 block
    film: 100000 bytes, after reading 26 blocks
    caption/100000: absent, after reading 1 block
    The disk was read 3 times

    """
}
