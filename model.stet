// The words that claims use for what a store holds. None of this runs.

import leb128
import xxh

pub data Object { name: List<u8>, value: List<u8> }

pub spec fn hash_of_name(name: [u8], seed: u64) -> u64 {
  opaque
  xxh.xxh64_spec(name, seed)
}

pub spec fn Object.hash(self, seed: u64) -> u64 { hash_of_name(@name, seed) }

pub spec fn Object.record(self) -> List<u8> {
  opaque

  claim result.size >= 2 + @name.size + @value.size

  leb128.encoding(@name.size) + leb128.encoding(@value.size) + @name + @value
}

pub spec fn Object.size(self) -> Int { @record().size }

pub spec fn total_size(objects: [Object]) -> Int {
  claim result >= 0

  objects.sum(object => object.size())
}

// The objects' records, end to end.
pub spec fn stream_of(objects: [Object]) -> List<u8> {
  opaque

  claim result.size == total_size(objects)

  last = objects.last() else return []
  stream_of(objects[..objects.size - 1]) + last.record()
}

// One byte of a stream, as the object that it belongs to and its place in that one's record.
pub spec data Cell { object: Object, index: Int }

pub spec fn Cell.byte(self) -> u8 { @object.record().get(@index) else 0 }

// How far it is to the start of a record, or to the end of the stream.
pub spec fn Cell.tail(self) -> Int {
  if @index == 0 { 0 } else { @object.size() - @index }
}

pub spec fn Object.cells(self) -> List<Cell> {
  opaque

  claim result.size == @size()
  claim every index in 0..result.size { result[index] == Cell { object: self, index } }

  range_list(0, @size()).map(index => Cell { object: self, index })
}

pub spec fn cells_of(objects: [Object]) -> List<Cell> {
  opaque

  claim result.size == total_size(objects)

  last = objects.last() else return []
  cells_of(objects[..objects.size - 1]) + last.cells()
}

// The hashes never fall, and no name comes twice.
pub spec fn is_in_order(objects: [Object], seed: u64) -> Bool {
  every j in 0..objects.size {
    every i in 0..j { objects[i].may_precede(objects[j], seed) }
  }
}

pub spec fn hashes_never_fall(objects: [Object], seed: u64) -> Bool {
  every j in 0..objects.size {
    every i in 0..j { objects[i].hash(seed) <= objects[j].hash(seed) }
  }
}

pub spec fn Object.may_precede(self, later: Object, seed: u64) -> Bool {
  @hash(seed) <= later.hash(seed) and @name != later.name
}

// Where an object's record starts in the stream.
pub spec fn start_of(objects: [Object], i: Int) -> Int {
  opaque

  require 0 <= i <= objects.size
  claim 0 <= result <= total_size(objects)
  claim if i == 0 { result == 0 }
  claim if i == objects.size { result == total_size(objects) }

  total_size(objects[..i])
}

// The number of the object that has this byte of the stream.
pub spec fn owner_of(objects: [Object], position: Int) -> Int {
  opaque

  require 0 <= position < total_size(objects)
  claim 0 <= result < objects.size
  claim start_of(objects, result) <= position < start_of(objects, result + 1)
  decreases objects.size

  rest = objects[..objects.size - 1]
  if position >= total_size(rest) { rest.size } else { owner_of(rest, position) }
}

pub proof fn streams_join(a: [Object], b: [Object]) {
  claim stream_of(a + b) == stream_of(a) + stream_of(b)
  claim cells_of(a + b) == cells_of(a) + cells_of(b)
  claim total_size(a + b) == total_size(a) + total_size(b)
  decreases b.size

  if b.last() is some(last) {
    spec rest = b[..b.size - 1]
    streams_join(a, rest)
  }
}

pub proof fn streams_gain_object(objects: [Object], object: Object) {
  claim stream_of(objects + [object]) == stream_of(objects) + object.record()
  claim cells_of(objects + [object]) == cells_of(objects) + object.cells()
  claim total_size(objects + [object]) == total_size(objects) + object.size()
}

pub proof fn starts_rise(objects: [Object], i: Int, j: Int) {
  require 0 <= i <= objects.size, 0 <= j <= objects.size
  claim if i <= j { start_of(objects, i) <= start_of(objects, j) }
  claim if i < j {
    start_of(objects, i) + objects[i].size() <= start_of(objects, j)
  }
}

pub proof fn object_is_in_stream(objects: [Object], i: Int) {
  spec start = start_of(objects, i)
  spec end = start_of(objects, i + 1)

  require 0 <= i < objects.size

  claim end == start + objects[i].size()
  claim stream_of(objects)[start..end] == objects[i].record()
  claim cells_of(objects)[start..end] == objects[i].cells()
}

pub proof fn cell_is_its_owners(objects: [Object], position: Int) {
  spec i = owner_of(objects, position)
  spec cell = cells_of(objects)[position]

  require 0 <= position < total_size(objects)

  claim cell == Cell { object: objects[i], index: position - start_of(objects, i) }
  claim cell.byte() == stream_of(objects)[position]
  claim start_of(objects, i + 1) == start_of(objects, i) + objects[i].size()
}

// The number of the first object that starts at this position or after it.
pub spec fn first_from(objects: [Object], position: Int) -> Int {
  claim 0 <= result <= objects.size

  if not (0 <= position < total_size(objects)) { return objects.size }
  owner = owner_of(objects, position)
  if start_of(objects, owner) == position { owner } else { owner + 1 }
}

pub proof fn first_from_divides(objects: [Object], position: Int, i: Int) {
  require 0 <= position <= total_size(objects), 0 <= i <= objects.size
  claim (start_of(objects, i) < position) == (i < first_from(objects, position))
}

pub proof fn tail_shrinks(objects: [Object], earlier: Int, later: Int) {
  spec tail = cells_of(objects)[earlier].tail()

  require 0 <= earlier <= later < total_size(objects)

  claim tail >= 0 and earlier + tail == start_of(objects, first_from(objects, earlier))
  claim if later <= earlier + tail { cells_of(objects)[later].tail() == earlier + tail - later }

  cell_is_its_owners(objects, earlier)
}
