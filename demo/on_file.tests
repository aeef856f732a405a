import system { FakeDisk, FakeLog, FakeStdout }

with Fs, Disk, FileInfo, FileControl = FakeDisk.new(), Log = FakeLog.new()

test "a second run gets the same answers from the saved files" {
  for _ in 0..2 {
    var stdout = FakeStdout.new()
    code = with Console = edit stdout { main() }
    expect code == 0
    expect stdout.out.utf8_lossy() == "tern: flies from pole to pole\ndodo: absent\n"
  }
}
