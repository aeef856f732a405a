// Takes blocks one at a time, and gives back the records that begin in a range of them.

part of blocks

// It holds one block's records, and the earlier part of any record that's carried into that block.
pub type Unpacker {
  pub readonly layout: Layout,
  pub readonly next_block: Size,
  pub readonly range_end: Size,
  is_skipping: Bool,  // It may still be inside a record that began before the range.
  pub readonly records: List<u8> = [],
  given_size: Size = 0,  // `next` has already given this many bytes of the records.
}
  claim @given_size <= @records.size and (@records.is_empty() or @next_block > 0)
  claim @next_block <= @layout.block_count() and @range_end <= @layout.block_count()

// A disk, the objects on it in order, and the number of the one that an unpacker will give next.
pub spec data Place { disk: List<u8>, objects: List<Object>, number: Int }

pub spec fn Place.next(self) -> Place { Place { ..self, number: @number + 1 } }

// The number of the first object that begins in this block or after it.
pub spec fn Layout.first_in(self, objects: [Object], block: Int) -> Int {
  model.first_from(objects, @position_of(block))
}

// The record is that of the place's object.
pub spec fn Place.has_record(self, found: Record, records: [u8]) -> Bool {
  found.end <= records.size
    and @objects.get(@number) is some(object)
    and records[found.name_start..found.value_start] == object.name
    and records[found.value_start..found.end] == object.value
}

// `next` has no whole record left to give.
pub spec fn Unpacker.is_drained(self) -> Bool { record.parse(@records, @given_size) is none }

// This pair falls with each block that's added and each record that's given, so a walk ends.
pub spec fn Unpacker.work_left(self) -> (Int, Int) {
  (@layout.block_count() - @next_block, @records.size - @given_size)
}

// The range is the blocks from `start` up to, but not including, `end`.
pub fn Unpacker.new(layout: Layout, start: Size, end: Size) -> Unpacker {
  proved require start <= end <= layout.block_count()
  claim result.layout == layout and result.next_block == start and result.range_end == end
  claim every place: Place {
    if layout.starts_at(place, start) { result.is_at(place) }
  } by {
    result.begins_at(place)
  }

  Unpacker { layout, next_block: start, range_end: end, is_skipping: start > 0 }
}

// Returns where the next record lies in `records`, or none if no whole one is left there.
pub inline fn Unpacker.next(edit self) -> Record? {
  claim @layout == old @layout and @next_block == old @next_block and @range_end == old @range_end
  claim if result is some(found) {
    found.end <= @records.size
  } else {
    identical(self, old self) and @is_drained()
  }

  claim result is none or @work_left() < (old self).work_left()

  claim every place: Place {
    if (old self).is_at(place) and result is some(found) {
      place.number < @end_in(place)
        and place.has_record(found, @records)
        and @is_at(place.next())
        and @block_limit(place.next()) >= (old self).block_limit(place)
    }
  } by {
    spec before = old self
    before.gives_object(self, place)
  }

  found = try record.parse(@records, @given_size)
  @given_size = found.end
  found
}

// Returns where the blocks that are sure to be needed end. If that's `next_block`, all the range's
// records have been given.
pub fn Unpacker.needed_end(self) -> Size fails DamagedBlock {
  proved require @is_drained()
  claim if succeeds {
    max(@next_block, @range_end) <= result <= @layout.block_count()
  }

  claim every place: Place {
    if @is_at(place) {
      succeeds
        and result <= @block_limit(place)
        and if result == @next_block { place.number == @end_in(place) }
    }
  } by {
    @knows_what_is_missing(place)
  }

  if @given_size == @records.size { return max(@range_end, @next_block) }

  // Only a block with a forged checksum can begin a record that the store has no room for.
  position = @next_block * @layout.payload_size()
  if record.missing_size(@records, @given_size) is some(size)
      and position + size <= @layout.stream_size {
    return max(@range_end, (position + size).ceil_div(@layout.payload_size()))
  }

  fail DamagedBlock { block: @next_block - 1 }
}

// Checks and takes the next block, and spoils its header.
pub fn Unpacker.add(edit self, edit block: [u8]) fails DamagedBlock {
  proved require @is_drained() and @next_block < @layout.block_count()
  claim @layout == old @layout and @range_end == old @range_end
  claim if succeeds {
    @layout.is_intact(old @next_block, old block) and @next_block == old @next_block + 1
  }

  claim every place: Place {
    if (old self).expects(old block, place) {
      if succeeds {
        @is_at(place) and @block_limit(place) >= (old self).block_limit(place)
      } else {
        not @layout.is_disk_of(place.disk, place.objects)
      }
    }
  }

  claim terminates

  spec before = self
  proof @expected_blocks_pass(block)
  damaged = DamagedBlock { block: @next_block }
  carried = @layout.open(@next_block, edit block) else fail damaged
  payload = block[header_size..]
  if @given_size > 0 { @records.remove_range(0, @given_size) }
  @given_size = 0

  // A lookup trusts the header to say where a record begins, so it has to agree with the records.
  if @records.is_empty() {
    if carried > 0 and not @is_skipping { fail damaged }
  } else {
    @records.extend(payload[..carried])
    proof before.expected_blocks_continue(old block, @records)
    match record.parse(@records, 0) {
      some(found) => if found.end < @records.size { fail damaged }
      none => if carried < payload.size { fail damaged }
    }
  }

  if carried < payload.size { @is_skipping = false }
  if @next_block < @range_end { @records.extend(payload[carried..]) }
  @next_block += 1
  proof before.expected_blocks_keep_place(old block, self)
}
