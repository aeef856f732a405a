part of record

proof fn short_sizes_parse(records: [u8], start: Size) {
  require start + 3 <= records.size, records[start] < 128
  require records[start + 1] < 128 or records[start + 2] < 128

  spec low = Int(records[start + 1])
  spec name_start = start + if low >= 128 { 3 } else { 2 }
  spec value_start = name_start + records[start]
  spec end = value_start + if low >= 128 { low - 128 + 128 * Int(records[start + 2]) } else { low }

  claim if end <= records.size {
    parse(records, start) == Record { name_start, value_start, end }
  }

  claim if end > records.size { parse(records, start) is none }
}

proof fn same_names_have_same_tails(records: [u8], at: Size, name: [u8]) {
  spec tail_start = max(name.size - 8, 0)

  require at + tail_start + 8 <= records.size

  claim if records[at..at + name.size] == name {
    records.load_le64(at + tail_start) & mask_for(name.size)
      == name[tail_start..].load_le64_padded()
  }

  if records[at..at + name.size] == name {
    spec word = records.load_le64(at + tail_start)
    spec tail = name[tail_start..].load_le64_padded()

    masks_to(word, tail, min(name.size, 8))
  }
}

proof fn masks_to(word: u64, tail: u64, size: Size) {
  require size <= 8
  require every k in 0..8 {
    u8.wrap(tail >> (8 * k)) == if k < size { u8.wrap(word >> (8 * k)) } else { 0 }
  }

  claim word & mask_for(size) == tail
}

// Where an object's parts are, if its record is at `start`.
pub spec fn Record.is_of(self, object: Object, start: Int) -> Bool {
  @end == start + object.size()
    and @value_start == @end - object.value.size
    and @name_start == @value_start - object.name.size
}

pub proof fn parse_finds_object(records: [u8], start: Size, object: Object) {
  require start + object.size() <= records.size <= Size.max_items()
  require records[start..start + object.size()] == object.record()
  claim parse(records, start) is some(found)
    and found.is_of(object, start)
    and records[found.name_start..found.value_start] == object.name
    and records[found.value_start..found.end] == object.value
}

pub proof fn record_gives_object(records: [u8], start: Int, object: Object) {
  require 0 <= start, start + object.size() <= records.size <= Size.max_items()
  require records[start..start + object.size()] == object.record()
  claim object_at(records, start) == object and is_record_at(records, start)
}

proof fn number_is_cut_short(bytes: [u8], number: Int, from: Int) {
  require number >= 0, from >= 0, bytes.size < leb128.encoding(number).size
  require bytes == leb128.encoding(number)[..bytes.size]
  claim leb128.end(bytes, from) == 0
  decreases max(10 - from, 0)

  if from < 10 { number_is_cut_short(bytes, number, from + 1) }
}

pub proof fn parse_refuses_part_of_object(records: [u8], start: Size, object: Object) {
  require start <= records.size < start + object.size(), records.size <= Size.max_items()
  require records[start..] == object.record()[..records.size - start]
  claim parse(records, start) is none

  spec second = start + leb128.encoding(object.name.size).size
  if records.size < second {
    number_is_cut_short(records[start..], object.name.size, 0)
  } else {
    if records.size < second + leb128.encoding(object.value.size).size {
      number_is_cut_short(records[second..], object.value.size, 0)
    }
  }
}

pub proof fn missing_size_is_in_object(records: [u8], start: Size, object: Object) {
  require start <= records.size < start + object.size(), records.size <= Size.max_items()
  require object.size() <= 1 << 56, records[start..] == object.record()[..records.size - start]
  claim missing_size(records, start) is some(size) and records.size + size <= start + object.size()

  spec second = start + leb128.encoding(object.name.size).size
  spec name_start = second + leb128.encoding(object.value.size).size
  unfold object.record()
  leb128.reads_back(leb128.encoding(object.value.size), u64(object.value.size))
  if records.size < second {
    number_is_cut_short(records[start..], object.name.size, 0)
  } else {
    if records.size < name_start { number_is_cut_short(records[second..], object.value.size, 0) }
  }
}

// The search only finds an object that has the name, and only misses one that isn't wholly in the
// bytes, as long as they're a piece of a stream that begins at a record, which is object `first`'s.
pub proof fn search_finds_object(
  records: [u8],
  name: [u8],
  objects: [Object],
  first: Int,
  next: Int,
  at: Int,
) {
  spec from = start_of(objects, first)
  spec found = first_named(records, at, name)

  require 0 <= first <= next <= objects.size, 0 <= at <= records.size <= Size.max_items()
  require start_of(objects, next) == from + at <= from + records.size <= total_size(objects)
  require records == stream_of(objects)[from..from + records.size]

  claim if found is some(record) {
    record.end <= records.size and any object in objects {
      object.name == name and object.value == records[record.value_start..record.end]
    }
  }

  claim if found is none {
    every i in next..objects.size {
      objects[i].name != name or start_of(objects, i + 1) > from + records.size
    }
  }

  decreases objects.size - next

  if objects.get(next) is some(object) {
    model.object_is_in_stream(objects, next)
    if at + object.size() <= records.size {
      parse_finds_object(records, at, object)
      search_finds_object(records, name, objects, first, next + 1, at + object.size())
    } else {
      parse_refuses_part_of_object(records, at, object)
    }
  }
}
