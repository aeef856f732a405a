// Takes blocks one at a time, and gives back the records that begin in a range of them.

part of blocks

// It holds one block's records, and the earlier part of any record that's carried into that block.
pub type Unpacker {
  pub readonly layout: Layout,
  pub readonly next_block: Size,
  range_end: Size,
  is_skipping: Bool,  // It may still be inside a record that began before the range.
  pub readonly records: List<u8> = [],
  given_size: Size = 0,  // `next` has already given this many bytes of the records.
}
  claim @given_size <= @records.size
  claim @next_block <= @layout.block_count() and @range_end <= @layout.block_count()

// The range is the blocks from `start` up to, but not including, `end`.
pub fn Unpacker.new(layout: Layout, start: Size, end: Size) -> Unpacker {
  proved require start <= end <= layout.block_count()

  Unpacker { layout, next_block: start, range_end: end, is_skipping: start > 0 }
}

// Returns where the next record lies in `records`, or none if no whole one is left there.
pub inline fn Unpacker.next(edit self) -> Record? {
  found = try record.parse(@records, @given_size)
  @given_size = found.end
  found
}

// Once `next` has returned none, this returns where the blocks that are sure to be needed end. If
// that's `next_block`, all the range's records have been given.
pub fn Unpacker.needed_end(self) -> Size fails DamagedBlock {
  partial = @records[@given_size..]
  if partial.is_empty() { return max(@range_end, @next_block) }

  // Only a block with a forged checksum can begin a record that the store has no room for.
  start = min(@next_block * @layout.payload_size(), @layout.stream_size) - partial.size
  if record.least_size(partial) is some(size) and start + size <= @layout.stream_size {
    return max(@range_end, (start + size).ceil_div(@layout.payload_size()))
  }

  fail DamagedBlock { block: @next_block - 1 }
}

// Once `next` has returned none, this checks and takes the next block, and spoils its header.
pub fn Unpacker.add(edit self, edit block: [u8]) fails DamagedBlock {
  proved require @next_block < @layout.block_count()

  damaged = DamagedBlock { block: @next_block }
  carried = @layout.open(@next_block, edit block) else fail damaged
  payload = block[header_size..]
  if @given_size > 0 { @records.remove_range(0, @given_size) }
  @given_size = 0

  // A lookup trusts the header to say where a record begins, so it has to agree with the records.
  if @records.is_empty() {
    if carried > 0 and not @is_skipping { fail damaged }
  } else {
    @records.extend(payload[..carried])
    match record.parse(@records, 0) {
      some(found) => if found.end < @records.size { fail damaged }
      none => if carried < payload.size { fail damaged }
    }
  }

  if carried < payload.size { @is_skipping = false }
  if @next_block < @range_end { @records.extend(payload[carried..]) }
  @next_block += 1
}
