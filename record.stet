// A record is how one object is stored. Records lie end to end, with nothing between them.
//
//   LEB128  the size of the name
//   LEB128  the size of the value
//   bytes   the name
//   bytes   the value

part proofs/record

import leb128
import ./model { Object, start_of, stream_of, total_size }

// Where the parts of a record lie in the bytes that hold it.
pub data Record { name_start: Size, value_start: Size, end: Size }
  where name_start <= value_start <= end

// Some of the records in a list, in the order that they're wanted, and how many bytes they take.
pub data Batch { records: [u8], starts: [u64], size: Size }

// Fills `room` with a record.
pub inline fn write(edit room: [u8], name: [u8], value: [u8]) {
  proved require room.size == size_of(name, value)
  claim room == leb128.encoding(name.size) + leb128.encoding(value.size) + name + value

  if name.size < 128 and value.size < 1 << 14 {
    // A branch on whether the value's size takes a second byte would often be mispredicted.
    long = Int(value.size >= 128)
    room[0] = u8(name.size)
    room[1 + long] = u8(value.size >> 7)
    room[1] = u8(value.size % 128 + 128 * long)
  } else {
    write_long_sizes(edit room, name.size, value.size)
  }

  value_start = room.size - value.size
  room[value_start - name.size..value_start].copy_from(name)
  room[value_start..].copy_from(value)
}

fn write_long_sizes(edit room: [u8], name_size: Size, value_size: Size) {
  spec both = leb128.encoding(name_size) + leb128.encoding(value_size)

  proved require both.size <= room.size
  claim room[..both.size] == both

  var sizes = List<u8>()
  leb128.put(edit sizes, u64(name_size))
  leb128.put(edit sizes, u64(value_size))
  room[..sizes.size].copy_from(sizes)
}

pub fn append(edit records: List<u8>, name: [u8], value: [u8]) {
  claim records
    == old records + leb128.encoding(name.size) + leb128.encoding(value.size) + name + value

  start = records.size
  records.grow_by(size_of(name, value), 0)
  write(edit records[start..], name, value)
}

// Returns how many bytes a record takes.
pub inline fn size_of(name: [u8], value: [u8]) -> Int {
  claim result
    == leb128.encoding(name.size).size + leb128.encoding(value.size).size + name.size + value.size

  sizes = if name.size < 128 and value.size < 1 << 14 {
    2 + Int(value.size >= 128)
  } else {
    leb128_size(name.size) + leb128_size(value.size)
  }

  sizes + name.size + value.size
}

pub inline fn add_sizes(a: Size, b: Size) -> Size { Size.of(a + b) else too_large() }

pub fn too_large() -> never { panic("the objects take more than 2^56 bytes") }

fn leb128_size(number: Size) -> Int {
  claim result == leb128.encoding(number).size

  var size = 1, rest = number
  while rest >= 128 { (size, rest) = (size + 1, rest / 128) }

  size
}

// Returns the record that begins at `start`, or none if the bytes end before it does.
pub inline fn parse(records: [u8], start: Size) -> Record? {
  claim if result is some(found) { start < found.name_start and found.end <= records.size }

  var at: Int = start
  name_size = try Size.of(try leb128.read(records, edit at))
  value_size = try Size.of(try leb128.read(records, edit at))
  end = at + name_size + value_size
  if end > records.size { return none }
  Record { name_start: at, value_start: at + name_size, end }
}

// Returns the fewest bytes that could finish the record at `start`, which is cut short. That's 1 if
// the cut is inside its sizes. Returns none if no record begins this way.
pub fn missing_size(records: [u8], start: Size) -> Size? {
  claim if parse(records, start) is none and result is some(size) { size > 0 }

  var at: Int = start
  if leb128.read(records, edit at) is some(name_size)
      and leb128.read(records, edit at) is some(value_size) {
    return Size.of(at + (try Size.of(name_size)) + (try Size.of(value_size)) - records.size)
  }

  if records.size - start < 2 * leb128.max_size { 1 } else { none }
}

// Returns the record that begins at `start`, in bytes that came straight from `append`.
pub inline fn parse_whole(records: [u8], start: Size) -> Record {
  claim if is_record_at(records, start) {
    result.is_of(object_at(records, start), start)
      and result.end <= records.size
      and records[result.name_start..result.value_start] == object_at(records, start).name
  }

  proof if is_record_at(records, start) {
    parse_finds_object(records, start, object_at(records, start))
  }

  parse(records, start) else panic("a record that was just written is cut short")
}

pub inline fn Record.name(self, records: [u8]) -> [u8] {
  from records
  require @end <= records.size

  records[@name_start..@value_start]
}

pub inline fn Record.value(self, records: [u8]) -> [u8] {
  from records
  require @end <= records.size

  records[@value_start..@end]
}

// Returns the first record with this name. The last record may be cut short, and is then ignored.
pub fn find(records: [u8], name: [u8]) -> Record? {
  claim result == first_named(records, 0, name)
  claim if result is some(found) { found.end <= records.size and found.name(records) == name }
  claim never panics
  claim terminates

  var start: Size = 0
  loop {
    invariant first_named(records, start, name) == first_named(records, 0, name)
    decreases records.size - start

    found = try parse(records, skip_others(records, start, name))
    if found.name(records) == name { return found }
    start = found.end
  }
}

// Walks on from the record at `first`, past those that plainly have another name. It stops early at
// a record whose sizes are long, or that's near the end.
//
// Whether a value's size takes one byte or two is hard to predict, and so is whether a name has the
// right size. So neither gets a branch of its own.
inline fn skip_others(records: [u8], first: Size, name: [u8]) -> Size {
  require first <= records.size
  claim result >= first
  claim first_named(records, result, name) == first_named(records, first, name)

  // Names often begin alike, so it's their last 8 bytes that are compared.
  tail_start = max(name.size - 8, 0)
  tail = name[tail_start..].load_le64_padded()
  tail_mask = mask_for(name.size)

  var start: Int = first
  while start <= records.size - tail_start - 11 {
    invariant first_named(records, min(start, records.size), name)
      == first_named(records, first, name)

    (name_size, low, high) = (Int(records[start]), Int(records[start + 1]), Int(records[start + 2]))
    if name_size | (low & high) >= 128 { break }

    long = low >> 7
    other_tail = records.load_le64(start + 2 + long + tail_start) & tail_mask
    if are_both_equal(other_tail, tail, u64(name_size), u64(name.size)) { break }

    // A long size's first byte has 128 too much, and its second byte takes up one more.
    extra = (128 * high - 127) & -long
    prove (long, extra) == if low >= 128 { (1, 128 * high - 127) } else { (0, 0) }
    proof short_sizes_parse(records, start)
    proof same_names_have_same_tails(records, start + 2 + long, name)
    start += 2 + name_size + low + extra
  }

  // The last record may be cut short.
  min(start, records.size)
}

// Takes one branch, where `and` would take two.
inline fn are_both_equal(a: u64, b: u64, c: u64, d: u64) -> Bool {
  claim result == (a == b and c == d)

  (a ^ b) | (c ^ d) == 0
}

inline fn mask_for(size: Size) -> u64 {
  if size < 8 { (u64(1) << (8 * size)) - 1 } else { u64.max_value() }
}

// The object whose record is at `start`, if there's one.
pub spec fn object_at(records: [u8], start: Int) -> Object {
  opaque
  nothing = Object { name: [], value: [] }
  if not (0 <= start <= records.size <= Size.max_items()) { return nothing }
  found = parse(records, start) else return nothing
  Object {
    name: records[found.name_start..found.value_start],
    value: records[found.value_start..found.end],
  }
}

pub spec fn is_record_at(records: [u8], start: Int) -> Bool {
  object = object_at(records, start)
  0 <= start <= records.size - object.size()
    and records[start..start + object.size()] == object.record()
}

pub spec fn objects_at(records: [u8], starts: [u64]) -> List<Object> {
  starts.map(start => object_at(records, start))
}

pub spec fn Batch.objects(self) -> List<Object> { objects_at(@records, @starts) }

pub spec fn Batch.is_whole(self) -> Bool {
  total_size(@objects()) == @size and every start in @starts { is_record_at(@records, start) }
}

pub spec fn are_whole(batches: [Batch]) -> Bool {
  every batch in batches { batch.is_whole() }
}

pub spec fn batched_objects(batches: [Batch]) -> List<Object> {
  last = batches.last() else return []
  batched_objects(batches[..batches.size - 1]) + last.objects()
}

pub spec fn value_named(records: [u8], name: [u8]) -> List<u8>? {
  found = try first_named(records, 0, name)
  if found.end <= records.size { records[found.value_start..found.end] } else { none }
}

pub spec fn first_named(records: [u8], start: Size, name: [u8]) -> Record? {
  decreases records.size - start

  found = try parse(records, start)
  if records[found.name_start..found.value_start] == name {
    found
  } else {
    first_named(records, found.end, name)
  }
}

// Starts to fetch a record into the cache, up to its first 256 bytes.
pub inline fn prefetch(records: [u8], start: Size, end: Size) {
  for line in 0..5 { records.prefetch(min(start + 64 * line, end - 1)) }
}

// Starts to fetch the memory that will soon be written, when records are being laid down at `end`.
pub inline fn prefetch_room(records: [u8], end: Size) {
  for line in 0..3 { records.prefetch(end + 1024 + 64 * line) }
}
