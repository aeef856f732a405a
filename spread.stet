// Notices when a build's names have hashes in only some of 64 equal ranges. A store is in the order
// of its hashes, so that's true of any run of its blocks. Such names would crowd into a few bins.

import ./shares { Share, partition_count }

// The hashes are divided into this many equal ranges.
const range_count = 64

// A build is refused if it reaches both of these. By chance, that's less likely than 1 in 10^100.
const many_objects = 1000
const many_empty_ranges = 16

// With this seed, the names' hashes are so uneven that lookups would read many needless blocks.
pub data UnevenHashes { seed: u64, empty_ranges: Size }

UnevenHashes is Shown {
  fn text(self) -> Text {
    "with seed {@seed}, {@empty_ranges} of {range_count} ranges of hashes have no name, "
      + "so use another seed"
  }
}

pub type Spread { has_name: [Bool; range_count] }

pub fn Spread.new() -> Spread { Spread { has_name: [false; range_count] } }

// Notes that one of a share's partitions has a name.
pub fn Spread.add(edit self, share: Share, partition: Size) {
  require partition < partition_count

  @has_name[range_around(share, partition)] = true
}

// Returns the range that holds one of a share's partitions. No partition crosses from one range to
// the next, so the names needn't be looked at.
fn range_around(share: Share, partition: Size) -> Size {
  spec overall = share.number * partition_count + partition

  require partition < partition_count
  claim result < range_count
  claim every hash: u64 {
    if shares.overall_partition_of(hash, share.count) == overall {
      result == Int(hash) * range_count / (1 << 64)
    }
  }

  (share.number * partition_count + partition) / share.count
}

pub fn Spread.check(self, object_count: Size, seed: u64) fails UnevenHashes {
  empty_ranges = @has_name.count(has_name => not has_name)
  if object_count >= many_objects and empty_ranges >= many_empty_ranges {
    fail UnevenHashes { seed, empty_ranges }
  }
}
