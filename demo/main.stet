// Stores 100,000 captions and a film on the simulated disk, and shows what each lookup reads.

import oneread { Index, Options }
import oneread/disk { Device, SimulatedDisk }

fn look_up(index: Index, name: Str) {
  outcome = if index.get(name) is some(value) { "{value.size} bytes" } else { "absent" }
  range = index.locate(name)
  Console.print("{name}: {outcome}, after reading {(range.end - range.start).with_noun("block")}")
}

fn main() {
  var disk = SimulatedDisk {}
  with Device = edit disk {
    index = oneread.build(Options { memory_budget: 1300 }, (edit builder) => {
      for i in 0..100_000 {
        builder.add("caption/{i}", "A heron, seen on day {i} of the survey")
      }

      builder.add("film", "frame".repeat(20_000))
    })

    Console.print("{index.object_count} objects fill {index.block_count()} blocks")
    Console.print("The index has {index.bin_count()} bins, in {index.memory_size()} bytes")
    for name in ["caption/42", "film", "caption/100000"] { look_up(index, name) }
  }

  Console.print("The disk was read {disk.read_count} times")
}
