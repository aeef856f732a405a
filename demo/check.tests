import oneread { Options }
import system { FakeLog, FakeStdin, FakeStdout }
import oneread/disk { Device, SimulatedDisk }

test "the objects are listed without a saved index" {
  var disk = SimulatedDisk {}, stdout = FakeStdout.new()
  _ = with Device = edit disk {
    oneread.build(Options { memory_budget: 1024 }, (edit builder) => {
      builder.add("heron", "stands very still")
      builder.add("tern", "flies from pole to pole")
    })
  }

  code = with Console = edit stdout, Stdin = FakeStdin.new(disk.bytes), Log = FakeLog.new() {
    main()
  }

  expect code == 0
  expect stdout.out.utf8_lossy() == "heron: 17 bytes\ntern: 23 bytes\n"
}
