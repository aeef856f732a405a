fn records_of(objects: [(Str, Str)]) -> List<u8> {
  var records = List<u8>()
  for (name, value) in objects { append(edit records, name, value) }
  records
}

fn value_of(records: [u8], name: [u8]) -> [u8]? {
  from records

  (try find(records, name)).value(records)
}

test "records have the format that was worked by hand" {
  expect records_of([("a", "xy"), ("", "")]) == [1, 2, 'a', 'x', 'y', 0, 0]
  expect records_of([("a", "x".repeat(300))])[..4] == [1, 0xac, 0x02, 'a']
}

test "each record's value is found by its name" (
  objects: Map<List<u8>, List<u8>>,
  other: List<u8>,
) {
  var records = List<u8>()
  for name, value in objects { append(edit records, name, value) }
  for name, value in objects { expect value_of(records, name) == value[..] }
  expect (find(records, other) is not none) == objects.has(other)
}

test "size_of is right on each side of a change in a size's length" {
  name = "n".repeat(each(0, 1, 127, 128))
  value = "v".repeat(each(0, 127, 128, 16_383, 16_384))
  records = records_of([(name, value)])
  expect size_of(name, value) == records.size
  expect value_of(records, name) == value.bytes
}

test "only a whole name matches a record" {
  records = records_of([("heron", "1"), ("a long name, heron", "2")])
  expect find(records, each("", "hero", "heron1", "a long name, herons", "A long name, heron"))
    is none
}

test "a value that looks like a record isn't taken for one" {
  var records = List<u8>()
  append(edit records, "outer", records_of([("inner", "x")]))
  expect find(records, "inner") is none
}

test "a record that's cut short is ignored" {
  records = records_of([("a", "1"), ("b", "x".repeat(200))])
  for size in 4..records.size {
    expect find(records[..size], "a") is not none and find(records[..size], "b") is none
  }
}

fn plain_find(records: [u8], name: [u8]) -> Record? {
  var found = try parse(records, 0)
  while found.name(records) != name { found = try parse(records, found.end) }
  found
}

test "the search of records agrees with a plain one, even on junk" (bytes: List<u8>) {
  mask: u8 = each(0x03, 0x83, 0xff)
  records = bytes.map(byte => byte & mask)
  name = records.last_items(each(0, 1, 2))
  expect find(records, name) == plain_find(records, name)
}

test "names that end alike are told apart, among sizes of every length" {
  var objects = List<(Text, Text)>(), records = List<u8>()
  for name_size in [1, 7, 8, 9, 127, 128] {
    for i, value_size in [0, 127, 128, 16_383, 16_384] {
      objects.push(("{i}" + "n".repeat(name_size - 1), "{i}".repeat(value_size)))
    }
  }

  for (name, value) in objects { append(edit records, name, value) }
  for (name, value) in objects {
    expect value_of(records, name) == value.bytes
    expect find(records, "x" + name[1..]) is none
  }
}

test "part of a record tells how much is missing, once it has both of the sizes" {
  records = records_of([("n".repeat(200), "v".repeat(300))])
  for size in 0..4 { expect missing_size(records[..size], 0) == 1 }
  for size in 4..records.size { expect missing_size(records[..size], 0) == 504 - size }
}

test "no record begins with a size that never ends, or that's too large" {
  expect missing_size([u8(0xff); 20], 0) is none
  expect missing_size([0, 0xff, 0xff, 0xff, 0xff, 0xff, 0xff, 0xff, 0xff, 0x7f], 0) is none
}
