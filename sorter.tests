import ./helpers { colliding_names }
import ./partition { DuplicateName, hash_of }
import ./record

fn drained(take sorter: Sorter) -> List<u8> {
  var records = List<u8>()
  for sorted in sorter.finish() {
    for batch in sorted.batches() {
      unsorted = batch.records
      size_before = records.size
      for start in batch.starts {
        records.extend(unsorted[Int(start)..record.parse_whole(unsorted, Size(start)).end])
      }

      expect records.size - size_before == batch.size
    }
  }

  records
}

fn sorts_like_a_plain_list(names: [List<u8>], seed: u64) -> Bool {
  var sorter = Sorter.new(seed), expected = List<u8>()
  for name in names { sorter.add(name, name.reversed()) }
  for name in names.sorted_by(name => (hash_of(name, seed), name[..])) {
    record.append(edit expected, name, name.reversed())
  }

  drained(sorter) == expected
}

test "a sorter gives objects in the order of their hashes" (names: Set<List<u8>>, seed: u64) {
  expect sorts_like_a_plain_list(names.keys(), seed)
}

test "a sorter keeps to the hashes' order with many objects in each partition" {
  expect sorts_like_a_plain_list(List.filled_by(50_000, i => "{i}".into_bytes()), 0)
}

test "records that are too large to stage are sorted and counted with the rest" {
  share = Share { number: each(0, 1), count: 2 }
  var sorter = Sorter.new(0, share), census = Census {}, kept = List<(u64, List<u8>)>()
  for size in List.filled_by(106, i => if i < 100 { i } else { largest_staged + i - 114 }) {
    (name, value) = ("{size}", "v".repeat(size))
    var alone = List<u8>()
    record.append(edit alone, name, value)
    sorter.add(name, value)
    census.add(Census.of_one(hash_of(name, 0), alone.size))
    if share.has(hash_of(name, 0)) { kept.push((hash_of(name, 0), alone)) }
  }

  expect sorter.census() == census
  expect drained(sorter) == kept.sorted().flat_map(pair => pair.1)
}

test "a sorter keeps the order over several batches, and with a record too large for its key" {
  var names = List.filled_by(2000, i => "{i} ".repeat(1000).into_bytes())
  names.push(List.filled(600_000, u8(1)))
  expect sorts_like_a_plain_list(names, 0)
}

test "a sorter refuses a name that's added twice, whatever its values" {
  var sorter = Sorter.new(0)
  sorter.add("heron", "1")
  for i in 0..5000 { sorter.add("{i}", "") }
  sorter.add("heron", each("1", "2"))
  expect drained(sorter) fails DuplicateName { name } and name == "heron".bytes
}

test "names with the same hash aren't duplicates, and don't hide one" {
  expect colliding_names.all(name => hash_of(name, 0) == hash_of(colliding_names[0], 0))
  expect sorts_like_a_plain_list(colliding_names.map(name => copy name.bytes).reversed(), 0)

  var sorter = Sorter.new(0)
  for i in [0, 1, 2, 0] { sorter.add(colliding_names[i], "") }
  expect drained(sorter) fails DuplicateName { name } and name == colliding_names[0].bytes
}

test "a sorter holds only its share" {
  var sorter = Sorter.new(0, Share { number: each(0..5), count: 5 })
  for i in 10_000..20_000 { sorter.add("{i}", "abc") }
  expect 18_000 < drained(sorter).size < 22_000
}
