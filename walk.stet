// Reads a store from front to back, and hands its objects to the caller.

part of oneread

// A walk reads this many bytes at a time, rounded up to whole blocks.
const read_size = 1 << 20

// What a walk should do after an object.
pub type Next = go_on | stop

// Gives `visit` each object's name and value, in the disk's order. At a damaged block, it fails
// once it has given all the objects that end before that block.
pub fn Index.walk<E>(self, visit: fn([u8], [u8]) -> Next fails E)
    fails E | DamagedBlock | DeviceError uses Device {
  @walk_blocks(BlockRange { start: 0, end: @block_count() }, visit)
}

// Walks just the objects that begin in these blocks. Each comes whole, even if it ends after them.
// The range is cut to the store's end.
pub fn Index.walk_blocks<E>(self, range: BlockRange, visit: fn([u8], [u8]) -> Next fails E)
    fails E | DamagedBlock | DeviceError uses Device {
  (start, end) = (min(range.start, @block_count()), min(range.end, @block_count()))
  var reader = Reader { unpacker: Unpacker.new(@layout, start, end) }
  while reader.next() is some(found) {
    records = reader.unpacker.records
    if visit(found.name(records), found.value(records)) is :stop { return }
  }
}

// Feeds an unpacker from the device. The blocks that have been read but not unpacked are
// `run[at..]`.
type Reader { unpacker: Unpacker, run: List<u8> = [], at: Size = 0 }

// Returns where the range's next record lies in the unpacker's records, or none after the last.
fn Reader.next(edit self) -> Record? fails DamagedBlock | DeviceError {
  loop {
    if @unpacker.next() is some(found) { return found }

    layout = @unpacker.layout
    if @at == @run.size {
      end = @unpacker.needed_end()
      if end == @unpacker.next_block { return none }
      read_run(layout, BlockRange { start: @unpacker.next_block, end }, edit @run)
      @at = 0
    }

    block_end = min(@at + layout.block_size, @run.size)
    @unpacker.add(edit @run[@at..block_end])
    @at = block_end
  }
}

// Replaces `run` with as many of the range's first blocks as make one read.
fn read_run(layout: Layout, range: BlockRange, edit run: List<u8>) fails DeviceError {
  offset = range.start * layout.block_size
  end = min(range.end * layout.block_size, layout.disk_size())
  size = min(end - offset, read_size.round_up(layout.block_size))
  run.truncate(size)
  run.grow_to(size, 0)
  disk.read(offset, edit run)
}
