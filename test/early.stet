// Reads a store from before the checksums covered values, which can't be recovered. That version
// built the names "0" to "999999" with a budget of 55,000, and saved early.index.

import crc
import oneread { BudgetTooSmall, Index, Options }
import oneread/disk { Device, SimulatedDisk }
import ./support { change_salt, check }

const saved: [u8] = embed "early.index"
const object_count = 1_000_000
const value: Text = "x".repeat(200)

// What that version wrote differs from today's disk only in its salt.
const early_salt: u32 = 2_709_265_357
const early_disk_checksum = 110_682_925

fn early_disk() -> SimulatedDisk {
  var disk = SimulatedDisk {}
  _ = with Device = edit disk {
    oneread.build(Options { memory_budget: 55_000 }, (edit builder) => {
      for i in 0..object_count { builder.add("{i}", value) }
    })
  }

  change_salt(edit disk.bytes, 4096, early_salt)
  check(
    disk.bytes.size == 209_297_682 and crc.crc32(0, disk.bytes) == early_disk_checksum,
    "the disk is the early version's",
  )
  disk
}

fn refusal_of(memory_budget: Size?) -> BudgetTooSmall {
  _ = Index.from_bytes(saved, memory_budget) catch BudgetTooSmall(refusal) { return refusal }
  panic("an index was loaded with too small a budget")
}

fn main() {
  needed = 66_816
  check(refusal_of(none) == BudgetTooSmall { budget: 55_000, needed }, "its own budget is refused")
  check(refusal_of(needed - 1) == BudgetTooSmall { budget: needed - 1, needed }, "less is refused")
  index = Index.from_bytes(saved, memory_budget: needed)
  check(saved.size == 52_361 and index.bin_count() == 3_881_279, "the index keeps its bins")
  check(Index.from_bytes(index.to_bytes()) == index, "once it's saved again, it loads as it is")

  var disk = early_disk(), seen = List.filled(object_count, false)
  with Device = edit disk {
    for i in 0..object_count {
      check(index.get("{i}") is some(found) and found == value.bytes, "each name gets its value")
    }
  }

  check(disk.read_count == object_count, "each lookup takes one read")
  with Device = edit disk {
    index.walk((name, found) => {
      number = name.to_int() else panic("each name is a number")
      check(not replace(edit seen[number], true), "a walk gives no object twice")
      check(found == value.bytes, "a walk gives each value")
      :go_on
    })
  }

  check(not seen.has(false), "a walk gives every object")
}
