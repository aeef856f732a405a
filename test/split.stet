// Builds parts of a store of a million objects, with its seed and with another.

import oneread { BlockRange, Index, Options, PassCount, UnevenHashes }
import oneread/disk { Device, SimulatedDisk }
import ./support { check }

// What became of a build.
type Outcome = built(Size) | refused(Size)

fn build_part(
  whole: Index,
  edit disk: SimulatedDisk,
  blocks: Size,
  seed: u64,
  passes: PassCount,
) -> Outcome {
  with Device = SimulatedDisk {} {
    index = oneread.build(Options { memory_budget: 40_000, seed, passes }, (edit builder) => {
      with Device = edit disk {
        whole.walk_blocks(BlockRange { start: 0, end: blocks }, (name, value) => {
          builder.add(name, value)
          :go_on
        })
      }
    }) catch UnevenHashes(refusal) {
      return :refused(refusal.empty_ranges)
    }

    :built(index.object_count)
  }
}

fn main() {
  var disk = SimulatedDisk {}
  value = "x".repeat(100)
  whole = with Device = edit disk {
    oneread.build(Options { memory_budget: 40_000 }, (edit builder) => {
      for i in 0..1_000_000 { builder.add("{i}", value) }
    })
  }

  check(whole.block_count() == 26_392, "the store has the blocks that the parts are cut from")
  parts: List<(Size, Size, Size)> = [(366, 13_869, 63), (13_196, 500_008, 32)]
  for (blocks, count, empty_ranges) in parts {
    for passes in [1, 8] {
      same_seed = build_part(whole, edit disk, blocks, 0, passes)
      check(same_seed == :refused(empty_ranges), "a part is refused with the store's seed")
      check(
        build_part(whole, edit disk, blocks, 1, passes) == :built(count),
        "another seed will do",
      )
    }
  }

  check(build_part(whole, edit disk, 26_392, 0, 1) == :built(1_000_000), "a whole copy builds")
}
