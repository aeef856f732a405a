// Reads a store from front to back, and hands its objects to the caller.

part of oneread

// A walk reads this many bytes at a time, rounded up to whole blocks.
const read_size = 1 << 20

// What a walk should do after an object.
pub type Next = go_on | stop

// Gives `visit` each object's name and value, in the disk's order. At a damaged block, it fails
// once it has given all the objects that end before that block.
pub fn Index.walk<E>(self, visit: fn([u8], [u8]) -> Next fails E)
    fails E | DamagedBlock | DeviceError uses Device {
  // The range that it walks has every object.
  claim before Index.walk_blocks(_, range, _) {
    every store: Store {
      if @is_for(store) { @objects_in(range, store.objects) == store.objects }
    }
  } except [visit]

  proof @all_blocks_have_every_store()
  @walk_blocks(BlockRange { start: 0, end: @block_count() }, visit)
}

// Walks just the objects that begin in these blocks. Each comes whole, even if it ends after them.
// The range is cut to the store's end.
pub fn Index.walk_blocks<E>(self, range: BlockRange, visit: fn([u8], [u8]) -> Next fails E)
    fails E | DamagedBlock | DeviceError uses Device {
  claim Device.append never called except [visit]

  // It reads forward from the range's start, and no byte twice.
  claim before Device.read(offset, _) {
    range.start * @block_size() <= offset and reads_end_by(offset)
  } except [visit]

  // On a device that holds its store, it hands over the range's objects in turn, and no others.
  claim before hand_over(name, value, _) {
    every store: Store {
      if @is_for(store) and device_holds(store.disk) {
        @objects_in(range, store.objects).get(hand_over.calls.size) is some(object)
          and object.name == name
          and object.value == value
      }
    }
  } except [visit]

  // Only `visit` or a failed read can then keep it from handing over all of them.
  claim every store: Store {
    if @is_for(store) and device_holds(store.disk) {
      if succeeds {
        hand_over returned :stop or hand_over.calls.size == @objects_in(range, store.objects).size
      } else {
        hand_over failed _ or disk.read failed _
      }
    }
  } except [visit]

  (start, end) = (min(range.start, @block_count()), min(range.end, @block_count()))
  var reader = Reader { unpacker: Unpacker.new(@layout, start, end), run_end: start }
  proof @starts_every_store(range, reader)
  loop {
    invariant reader.is_ready() and reader.unpacker.layout == @layout
    invariant reader.unpacker.range_end == end and start <= reader.run_end
    invariant reads_end_by(reader.offset())
    invariant every store: Store {
      if @is_for(store) and device_holds(store.disk) {
        @has_walked(reader, hand_over.calls.size, range, store)
      }
    }

    decreases (reader.unpacker.work_left().0, reader.unpacker.work_left().1)

    found = reader.next() else return
    records = reader.unpacker.records
    if hand_over(found.name(records), found.value(records), visit) is :stop { return }
  }
}

// A claim can't see the calls of `visit`, so they all go through here.
inline fn hand_over<E>(name: [u8], value: [u8], visit: fn([u8], [u8]) -> Next fails E) -> Next
    fails E {
  visit(name, value)
}

// Feeds an unpacker from the device. `run[at..]` has the blocks that it hasn't had yet, up to
// `run_end`.
type Reader { unpacker: Unpacker, run: List<u8> = [], at: Size = 0, run_end: Size }

// Returns where the range's next record lies in the unpacker's records, or none after the last.
fn Reader.next(edit self) -> Record? fails DamagedBlock | DeviceError {
  proved require @is_ready()
  claim @unpacker.layout == old @unpacker.layout and @unpacker.range_end == old @unpacker.range_end
  claim if succeeds { @is_ready() and old @run_end <= @run_end }
  claim if succeeds and result is some(found) { found.end <= @unpacker.records.size }
  claim if succeeds {
    if result is not none {
      @unpacker.work_left() < (old @unpacker).work_left()
    } else {
      @unpacker.range_end <= @unpacker.next_block
    }
  }

  claim before Device.read(offset, _) {
    (old @run_end) * (old @unpacker.layout.block_size) <= offset and reads_end_by(offset)
  }

  claim if succeeds { reads_end_by(@offset()) and (old self).offset() <= @offset() }
  claim every place: Place {
    if (old self).is_at(place) and device_holds(place.disk) {
      if fails {
        disk.read failed _ or not @unpacker.layout.is_disk_of(place.disk, place.objects)
      } else if result is some(found) {
        place.number < @unpacker.end_in(place)
          and place.has_record(found, @unpacker.records)
          and @is_at(place.next())
      } else {
        place.number == @unpacker.end_in(place) and @is_at(place)
      }
    }
  }

  layout = @unpacker.layout
  loop {
    invariant old @run_end <= @run_end
      and (old self).offset() <= @offset()
      and reads_end_by(@offset())
    invariant every place: Place {
      if (old self).is_at(place) and device_holds(place.disk) { @is_at(place) }
    }

    decreases layout.block_count() - @unpacker.next_block

    if @unpacker.next() is some(found) { return found }

    if @unpacker.next_block == @run_end {
      end = @unpacker.needed_end()
      if end == @run_end { return none }
      @read_toward(end)
    }

    @unpack_block()
  }
}

// Replaces the run with as many of the blocks before `end` as make one read.
fn Reader.read_toward(edit self, end: Size) fails DeviceError {
  proved require @is_ready()
    and @unpacker.next_block == @run_end
    and @run_end < end <= @unpacker.layout.block_count()
  claim identical(@unpacker, old @unpacker)
  claim if succeeds { @is_ready() and old @run_end < @run_end <= end } else { disk.read failed _ }
  claim if succeeds { reads_end_by(@offset()) and (old self).offset() <= @offset() }
  claim every place: Place {
    if succeeds
        and device_holds(place.disk)
        and @unpacker.is_at(place)
        and end <= @unpacker.block_limit(place) {
      @is_at(place)
    }
  }

  layout = @unpacker.layout
  start = @run_end
  @run_end = read_run(layout, BlockRange { start, end }, edit @run)
  @at = 0
}

fn Reader.unpack_block(edit self) fails DamagedBlock {
  proved require @is_ready() and @unpacker.is_drained() and @unpacker.next_block < @run_end
  claim @unpacker.layout == old @unpacker.layout and @unpacker.range_end == old @unpacker.range_end
  claim @run_end == old @run_end
  claim if succeeds {
    @is_ready() and @unpacker.next_block == old @unpacker.next_block + 1
  }

  claim every place: Place {
    if (old self).is_at(place) {
      if succeeds {
        @is_at(place)
      } else {
        not @unpacker.layout.is_disk_of(place.disk, place.objects)
      }
    }
  }

  end = min(@at + @unpacker.layout.block_size, @run.size)
  proof @has_next_block(@run[@at..end])
  @unpacker.add(edit @run[@at..end])
  @at = end
}

// Replaces `run` with as many of the range's first blocks as make one read, and returns their end.
fn read_run(layout: Layout, range: BlockRange, edit run: List<u8>) -> Size fails DeviceError {
  spec from = layout.offset_of_block(range.start)

  proved require range.start < range.end <= layout.block_count()
  claim if succeeds {
    range.start < result <= range.end and from + run.size == layout.offset_of_block(result)
  }

  claim every contents: List<u8> {
    if succeeds and device_holds(contents) {
      from + run.size <= contents.size and run == contents[from..from + run.size]
    }
  }

  claim if succeeds { reads_end_by(layout.offset_of_block(result)) } else { disk.read failed _ }
  claim if succeeds { has_read_up_to(layout.offset_of_block(result)) }

  end = min(range.end, range.start + read_size.ceil_div(layout.block_size))
  proof layout.offsets_rise(range.start, end)
  offset = range.start * layout.block_size
  size = min(end * layout.block_size, layout.disk_size()) - offset
  run.truncate(size)
  run.grow_to(size, 0)
  disk.read(offset, edit run)
  end
}
