// Sizes that are too large for the unit tests: a million objects, a huge value and a huge name.

import crc
import oneread { Options }
import random
import oneread/disk { Device, SimulatedDisk }

const small_count = 1_000_000

// These change if the format does, or the number of bins that the budget buys.
const index_checksum = 715_999_481
const disk_checksum = 815_047_667

fn check(holds: Bool) {
  if not holds { panic("a lookup broke one of the rules") }
}

fn main() {
  var rng = random.new(1), disk = SimulatedDisk {}
  huge = rng.bytes(100_000_000)
  with Device = edit disk {
    index = oneread.build(Options { memory_budget: 40_000, passes: 2 }, (edit builder) => {
      for i in 0..small_count { builder.add("object {i}", "{i * i}") }
      builder.add("huge", huge)
      builder.add(huge, "small")
    })

    check(crc.crc32(0, index.to_bytes()) == index_checksum)
    check(index.memory_size() <= 40_000)
    check(index.get("huge") == huge)
    check(index.get(huge) is some(value) and value == "small".bytes)
    for i in 0..small_count by 100 {
      check(index.get("object {i}") is some(value) and value == "{i * i}".bytes)
      check(index.get("absent {i}") is none)
    }
  }

  check(crc.crc32(0, disk.bytes) == disk_checksum)
  check(disk.read_count <= 2 + 2 * small_count / 100)
}
