// Divides the hashes equally into a share for each pass, and each share into partitions.

import ./model { Object }

// A record's place is any number that rises with its hash. These top bits choose its partition.
// Each partition wastes part of a huge page, and the last is held along with the whole simulated
// disk, so both too many and too few would cost memory.
pub const number_bits = 6
pub const partition_count = 1 << number_bits

// One of `count` equal parts that the hashes are divided into, numbered from the lowest.
pub data Share { number: Size, count: Size } where number < count

pub inline fn Share.has(self, hash: u64) -> Bool {
  claim result == (overall_partition_of(hash, @count) / partition_count == @number)

  hash.mul_high(u64(@count)) == u64(@number)
}

// Stretches the share's hashes over all of a u64, keeping their order.
pub inline fn Share.place_of(self, hash: u64) -> u64 {
  claim result == place_in(hash, @count)
  claim partition_of(result) == overall_partition_of(hash, @count) % partition_count

  hash *% u64(@count)
}

pub inline fn partition_of(place: u64) -> Int { Int(place >> (64 - number_bits)) }

pub spec fn Share.holds(self, object: Object, seed: u64) -> Bool {
  overall_partition_of(object.hash(seed), @count) / partition_count == @number
}

// The hashes of one partition.
pub data Scope { seed: u64, share: Share, number: Size }

// The number of a hash's partition, counting through all the shares.
pub spec fn overall_partition_of(hash: u64, share_count: Size) -> Int {
  opaque

  claim 0 <= result < partition_count * max(share_count, 1)

  Int(hash) * share_count / (1 << (64 - number_bits))
}

pub spec fn place_in(hash: u64, share_count: Size) -> u64 {
  opaque
  hash *% u64(share_count)
}

pub spec fn Scope.overall_number(self) -> Int { @share.number * partition_count + @number }

pub spec fn Scope.has(self, object: Object) -> Bool {
  overall_partition_of(object.hash(@seed), @share.count) == @overall_number()
}

pub spec fn Scope.place(self, object: Object) -> u64 { place_in(object.hash(@seed), @share.count) }

pub proof fn places_keep_order(a: u64, b: u64, share_count: Size) {
  require overall_partition_of(a, share_count) == overall_partition_of(b, share_count)
  claim if place_in(a, share_count) <<% number_bits < place_in(b, share_count) <<% number_bits {
    a < b
  }

  if b <= a { mul_monotonic(b, a, share_count) }
}
