// Sizes that are too large for the unit tests: a million objects, a huge value and a huge name.

import crc
import oneread { Options }
import random
import oneread/disk { Device, SimulatedDisk }
import ./support { check }

const small_count = 1_000_000

// These change if the format does, or the number of bins that the budget buys.
const index_checksum = 715_999_481
const disk_checksum = 815_047_667

fn main() {
  var rng = random.new(1), disk = SimulatedDisk {}
  huge = rng.bytes(100_000_000)
  with Device = edit disk {
    index = oneread.build(Options { memory_budget: 40_000, passes: 2 }, (edit builder) => {
      for i in 0..small_count { builder.add("object {i}", "{i * i}") }
      builder.add("huge", huge)
      builder.add(huge, "small")
    })

    check(crc.crc32(0, index.to_bytes()) == index_checksum, "the index is saved as it was")
    check(index.memory_size() <= 40_000, "the index fits its budget")
    check(index.get("huge") == huge, "a huge value comes back")
    check(index.get(huge) is some(value) and value == "small".bytes, "a huge name is found")
    for i in 0..small_count by 100 {
      check(
        index.get("object {i}") is some(value) and value == "{i * i}".bytes,
        "each name gets its value",
      )
      check(index.get("absent {i}") is none, "an absent name gets nothing")
    }
  }

  check(crc.crc32(0, disk.bytes) == disk_checksum, "the disk has the bytes that it had")
  check(disk.read_count <= 2 + 2 * small_count / 100, "no lookup takes more than one read")
}
