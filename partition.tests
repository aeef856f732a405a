import ./record
import ./shares { Scope, Share }

// Different hashes only tie in a huge partition, so these keys have no bits of the hash at all.
test "keys that tie are put in the order of their whole hashes" {
  var records = List<u8>(), keys = List<u64>()
  for i in 10..100 {
    keys.push(u64(records.size))
    record.append(edit records, "{i}", "")
  }

  expected = keys.sorted_by(key => hash_of("{10 + key / 4}", 0))
  break_ties(edit keys, 0xffff, records, 0)
  expect keys == expected
}

test "a partition keeps its records when it moves to a larger list" {
  scope = Scope { seed: 0, share: Share { number: 0, count: 1 }, number: 0 }
  var partition = Partition.new(scope), expected = List<u8>()
  for name in ["a", "b", "c"] {
    value = name.repeat(large_size / 2)
    partition.add(0, name, value)
    record.append(edit expected, name, value)
  }

  expect partition.records == expected
}
