// Why an unpacker that's given a store's blocks gives back its objects, in order.

part of blocks

// Where the range's objects end.
pub spec fn Unpacker.end_in(self, place: Place) -> Int {
  @layout.first_in(place.objects, @range_end)
}

// The blocks that are still needed end here: those of the range, and any that finish its objects.
pub spec fn Unpacker.block_limit(self, place: Place) -> Int {
  end = @end_in(place)
  if place.number >= end { return max(@range_end, @next_block) }
  max(@range_end, start_of(place.objects, end).ceil_div(@layout.payload_size()))
}

// A walk knows that all the checksums are right. A recovery learns that a block at a time.
spec fn Layout.is_checked(self, place: Place, end: Int) -> Bool {
  opaque
  @is_disk_of(place.disk, place.objects)
    or every number in 0..end { @is_sealed(number, @block_in(place.disk, number)) }
}

pub spec fn Layout.starts_at(self, place: Place, block: Int) -> Bool {
  @lays_out(place.disk, place.objects)
    and (block == 0 or @is_disk_of(place.disk, place.objects))
    and place.number == @first_in(place.objects, block)
}

// What's left of the records is the range's, from the place's object up to the next block.
pub spec fn Unpacker.is_at(self, place: Place) -> Bool {
  opaque
  if not (0 <= place.number <= @end_in(place)) { return false }
  position = @layout.position_of(@next_block)
  start = start_of(place.objects, place.number)
  end = start_of(place.objects, @end_in(place))
  @layout.lays_out(place.disk, place.objects)
    and @layout.is_checked(place, @next_block)
    and start <= end
    and @records[@given_size..]
      == stream_of(place.objects)[min(start, position)..min(end, position)]
    and place.number <= @layout.first_in(place.objects, @next_block)
    and (start <= position or @is_skipping)
}

pub spec fn Unpacker.expects(self, block: [u8], place: Place) -> Bool {
  @is_at(place)
    and @next_block < @block_limit(place)
    and block == @layout.block_in(place.disk, @next_block)
}

// An object begins before a block just if it comes before the block's first.
proof fn Layout.block_divides(self, objects: [Object], block: Int, i: Int) {
  spec first = @first_in(objects, block)

  require total_size(objects) == @stream_size, block >= 0, 0 <= i <= objects.size

  claim (start_of(objects, i) < @position_of(block)) == (i < first)
  claim @position_of(block) <= start_of(objects, first)

  model.first_from_divides(objects, @position_of(block), i)
}

proof fn Layout.firsts_rise(self, objects: [Object], a: Int, b: Int) {
  require total_size(objects) == @stream_size, 0 <= a, 0 <= b
  claim if a <= b {
    @position_of(a) <= @position_of(b) and @first_in(objects, a) <= @first_in(objects, b)
  }

  if a <= b { @block_divides(objects, a, @first_in(objects, b)) }
}

proof fn Unpacker.begins_at(self, place: Place) {
  require @layout.starts_at(place, @next_block), @next_block <= @range_end
  require @records.is_empty(), @is_skipping == (@next_block > 0)
  claim @is_at(place)

  @layout.firsts_rise(place.objects, @next_block, @range_end)
  model.starts_rise(place.objects, place.number, @end_in(place))
}

// There's a whole record to give just if the place's object is in the range, and has all been
// added.
proof fn Unpacker.holds_object(self, place: Place) {
  spec (objects, i) = (place.objects, place.number)
  spec position = @layout.position_of(@next_block)

  require @is_at(place)

  claim 0 <= i <= @end_in(place) and @layout.lays_out(place.disk, objects)
  claim @is_drained() == (i == @end_in(place) or position < start_of(objects, i + 1))
  claim (@given_size == @records.size) == (i == @end_in(place) or position <= start_of(objects, i))
  claim if record.parse(@records, @given_size) is some(found) {
    place.has_record(found, @records) and found.end == @given_size + objects[i].size()
  }

  claim if @is_drained() and @given_size < @records.size {
    @records.size - @given_size == position - start_of(objects, i) < objects[i].size()
      and @records[@given_size..] == objects[i].record()[..@records.size - @given_size]
  }

  if i < @end_in(place) {
    model.object_is_in_stream(objects, i)
    model.starts_rise(objects, i + 1, @end_in(place))
    if start_of(objects, i + 1) <= position {
      prove @records[@given_size..@given_size + objects[i].size()] == objects[i].record()
    } else if start_of(objects, i) < position {
      record.parse_refuses_part_of_object(@records, @given_size, objects[i])
    }
  }
}

proof fn Unpacker.gives_object(self, after: Unpacker, place: Place) {
  spec (objects, i) = (place.objects, place.number)

  require @is_at(place)
  require record.parse(@records, @given_size) is some(found) and after.given_size == found.end
  require (after.layout, after.next_block, after.range_end) == (@layout, @next_block, @range_end)
  require after.records == @records

  claim i < @end_in(place) and after.is_at(place.next())
  claim record.parse(@records, @given_size) is some(found) and place.has_record(found, @records)
  claim after.block_limit(place.next()) >= @block_limit(place)

  @holds_object(place)
  @layout.counts_blocks_up_to(start_of(objects, i + 1), @next_block)
}

pub proof fn Layout.counts_blocks_up_to(self, position: Int, block: Int) {
  claim (block < position.ceil_div(@payload_size())) == (block * @payload_size() < position)
}

proof fn Unpacker.knows_what_is_missing(self, place: Place) {
  spec (objects, i) = (place.objects, place.number)
  spec position = @next_block * @layout.payload_size()

  require @is_at(place), @is_drained()

  claim if @given_size == @records.size {
    if @next_block < @range_end {
      @range_end <= @block_limit(place)
    } else {
      i == @end_in(place) and @next_block == @block_limit(place)
    }
  }

  claim if @given_size < @records.size {
    record.missing_size(@records, @given_size) is some(size)
      and position + size <= @layout.stream_size
      and max(@range_end, (position + size).ceil_div(@layout.payload_size())) <= @block_limit(place)
  }

  @holds_object(place)
  @layout.block_divides(objects, @range_end, i)
  if @given_size < @records.size {
    spec end = start_of(objects, @end_in(place))
    model.starts_rise(objects, i + 1, @end_in(place))
    record.missing_size_is_in_object(@records, @given_size, objects[i])
    spec size = record.missing_size(@records, @given_size) else 0
    @layout.counts_blocks_up_to(position + size, end.ceil_div(@layout.payload_size()))
  }
}

// The next block carries the rest of the record that's held, or else of one from before the range.
proof fn Unpacker.block_follows(self, block: [u8], place: Place) {
  spec (objects, i) = (place.objects, place.number)
  spec (from, to) = (@layout.position_of(@next_block), @layout.position_of(@next_block + 1))
  spec carried = carried_in(block, 0)

  require @expects(block, place), @is_drained(), @next_block < @layout.block_count()

  claim 0 <= from < to <= @layout.stream_size and block.size == header_size + to - from
  claim block[header_size..] == stream_of(objects)[from..to]
  claim if @given_size == @records.size {
    @next_block < @range_end
      and from <= start_of(objects, i)
      and from + carried == min(start_of(objects, i), to)
      and (carried == 0 or @is_skipping)
  } else {
    i < @end_in(place)
      and start_of(objects, i) < from < start_of(objects, i + 1)
      and from + carried == min(start_of(objects, i + 1), to)
      and (@next_block < @range_end or i + 1 == @end_in(place))
  }

  @holds_object(place)
  @layout.block_has_stream(place.disk, objects, @next_block)
  model.tail_shrinks(objects, from, from)
  @layout.firsts_rise(objects, @range_end, @next_block)
  @layout.firsts_rise(objects, @next_block, @range_end)
  if i < @end_in(place) { @layout.block_divides(objects, @next_block, i + 1) }
}

proof fn Unpacker.expected_blocks_pass(self, block: [u8]) {
  require @is_drained(), @next_block < @layout.block_count()
  claim every place: Place {
    if @expects(block, place) {
      (@given_size < @records.size or carried_in(block, 0) == 0 or @is_skipping)
        and if @layout.is_disk_of(place.disk, place.objects) {
          @layout.is_intact(@next_block, block)
        }
    }
  } by {
    @block_follows(block, place)
  }
}

spec fn Unpacker.joined_to(self, block: [u8]) -> List<u8> {
  carried = carried_in(block, 0)
  if @given_size == @records.size or not (0 <= carried <= block.size - header_size) { return [] }
  @records[@given_size..] + block[header_size..header_size + carried]
}

// The header's count ends the record that's held, unless that goes on into another block.
spec fn agrees_with(block: [u8], joined: [u8]) -> Bool {
  joined.size <= Size.max_items() and match record.parse(joined, 0) {
    some(found) => found.end == joined.size
    none => carried_in(block, 0) == block.size - header_size
  }
}

proof fn Unpacker.block_continues(self, block: [u8], joined: [u8], place: Place) {
  spec (objects, i) = (place.objects, place.number)

  require @expects(block, place), @is_drained(), @next_block < @layout.block_count()
  require @given_size < @records.size, joined == @joined_to(block), joined.size <= Size.max_items()

  claim agrees_with(block, joined)

  @holds_object(place)
  @block_follows(block, place)
  model.object_is_in_stream(objects, i)
  prove joined.size <= objects[i].size() and joined == objects[i].record()[..joined.size]
  if joined.size < objects[i].size() { record.parse_refuses_part_of_object(joined, 0, objects[i]) }
}

proof fn Unpacker.expected_blocks_continue(self, block: [u8], joined: [u8]) {
  require @is_drained(), @next_block < @layout.block_count()
  require @given_size < @records.size, joined == @joined_to(block), joined.size <= Size.max_items()
  claim every place: Place {
    if @expects(block, place) { agrees_with(block, joined) }
  } by {
    @block_continues(block, joined, place)
  }
}

// What `add` makes of an intact block.
spec fn Unpacker.becomes(self, block: [u8], after: Unpacker) -> Bool {
  carried = carried_in(block, 0)
  @is_drained()
    and @layout.is_intact(@next_block, block)
    and 0 <= carried <= block.size - header_size
    and (after.layout, after.next_block, after.range_end) == (@layout, @next_block + 1, @range_end)
    and after.given_size == 0
    and after.is_skipping == (@is_skipping and carried == block.size - header_size)
    and after.records
      == @joined_to(block)
        + if @next_block < @range_end { block[header_size + carried..] } else { [] }
}

proof fn Unpacker.block_keeps_place(self, block: [u8], after: Unpacker, place: Place) {
  spec (objects, i) = (place.objects, place.number)

  require @expects(block, place), @becomes(block, after)

  claim after.is_at(place) and after.block_limit(place) >= @block_limit(place)

  @block_follows(block, place)
  @layout.firsts_rise(objects, @next_block, @next_block + 1)
  @layout.firsts_rise(objects, @next_block + 1, @range_end)
  spec to = @layout.position_of(@next_block + 1)
  prove after.records
      == stream_of(objects)[
        min(start_of(objects, i), to)..min(start_of(objects, @end_in(place)), to)
      ] by {
    cases @given_size == @records.size
  }
}

proof fn Unpacker.expected_blocks_keep_place(self, block: [u8], after: Unpacker) {
  require @becomes(block, after)
  claim every place: Place {
    if @expects(block, place) {
      after.is_at(place) and after.block_limit(place) >= @block_limit(place)
    }
  } by {
    @block_keeps_place(block, after, place)
  }
}

// Where a block starts on the disk, or where the disk ends.
pub spec fn Layout.offset_of_block(self, number: Int) -> Int {
  opaque
  min(number * @block_size, @disk_size())
}

pub proof fn Layout.offsets_rise(self, a: Int, b: Int) {
  require 0 <= a <= b <= @block_count()
  claim 0 <= @offset_of_block(a) <= @offset_of_block(b) <= @disk_size()
  claim @offset_of_block(b) == min(b * @block_size, @disk_size())
  claim if a < b {
    @offset_of_block(a) == a * @block_size
      and @offset_of_block(a) + header_size < @offset_of_block(b)
      and @offset_of_block(a + 1) == min(@offset_of_block(a) + @block_size, @offset_of_block(b))
  }
}

pub proof fn Layout.blocks_have_all_objects(self, objects: [Object]) {
  require total_size(objects) == @stream_size
  claim @first_in(objects, 0) == 0 and @first_in(objects, @block_count()) == objects.size
}

// An unpacker that has had every block has checked them all.
pub proof fn Unpacker.has_checked_disk(self, place: Place) {
  require @is_at(place), @next_block == @layout.block_count()
  claim @layout.is_disk_of(place.disk, place.objects)
}

// Two layouts of one disk differ only in their salts.
pub proof fn Layout.lays_out_alike(self, other: Layout, disk: [u8], objects: [Object]) {
  require @lays_out(disk, objects),
    @block_size == other.block_size,
    @disk_size() == other.disk_size()
  claim other.lays_out(disk, objects)

  spec (a, b) = (@block_count(), other.block_count())

  // More blocks would make a larger disk, so both have the same number, and so the same stream.
  if a < b { mul_monotonic(a, b - 1, @payload_size()) }

  // The same goes the other way round.
  if b < a { mul_monotonic(b, a - 1, @payload_size()) }
}
