// Where the objects are kept: the port that the package reads and writes, and a simulated disk.

pub module

// A disk, or anything else that holds a row of bytes. A failure's text says what went wrong.
pub port Device {
  // Fills all of `into` with the bytes from `offset` on.
  read(offset: Size, edit into: [u8]) within forever -> done | failed(Text)

  // Adds bytes at the end, which the caller believes to be at `offset`. If it isn't, this has to
  // fail, so that a build can't spoil a disk that's in use.
  append(offset: Size, bytes: [u8]) keeps within forever -> done | failed(Text)
}

pub type DeviceError = failed(Text) | timed_out | canceled | malformed

DeviceError is Shown {
  fn text(self) -> Text {
    match self {
      :failed(reason) => "the device failed: {reason}"
      :timed_out => "the device didn't answer in time"
      :canceled => "the wait for the device was canceled"
      :malformed => "the device gave a malformed answer"
    }
  }
}

internal fn read(offset: Size, edit into: [u8]) fails DeviceError {
  match Device.read(offset, edit into) {
    :done => {}
    :failed(reason) => fail :failed(reason)
    :timed_out => fail :timed_out
    :canceled => fail :canceled
    :malformed => fail :malformed
  }
}

internal fn append(offset: Size, bytes: [u8]) fails DeviceError {
  match Device.append(offset, bytes) {
    :done => {}
    :failed(reason) => fail :failed(reason)
    :timed_out => fail :timed_out
    :canceled => fail :canceled
    :malformed => fail :malformed
  }
}

// The simulated disk shares a long write among the cores, in pieces of this size.
const copy_size = 128 << 10

// A disk in memory that counts its reads. Its fields are public, so that an experiment can damage
// the bytes or reset the counts.
pub shared type SimulatedDisk {
  pub bytes: List<u8> = [],
  pub read_count: Int = 0,
  pub bytes_read: Int = 0,
}

pub SimulatedDisk is Device {
  fn read(edit self, offset: Size, edit into: [u8]) -> Device.read {
    if offset + into.size > @bytes.size { return :failed("the read goes past the disk's end") }
    copy_lines(@bytes[offset..offset + into.size], edit into)
    @read_count += 1
    @bytes_read = @bytes_read.checked_add(into.size) else panic("over 2^63 bytes have been read")
    :done
  }

  fn append(edit self, offset: Size, bytes: [u8]) -> Device.append {
    if offset != @bytes.size {
      return :failed("the disk has {@bytes.size} bytes, not {offset}")
    }

    @bytes.grow_by(bytes.size, 0)
    @bytes[offset..].parallel_chunks(copy_size, (start, edit chunk) => {
      chunk.copy_from(bytes[start..start + chunk.size])
    })

    :done
  }
}

// Copies a cache line at a time. On bytes that aren't in the cache, this makes a lookup about 4%
// faster than `copy_from` does.
simd fn copy_lines(source: [u8], edit into: [u8]) {
  require source.size == into.size

  var at: Size = 0
  while at + 64 <= source.size {
    var line = [u8(0); 64]
    for k in 0..64 { line[k] = source[at + k] }
    for k in 0..64 { into[at + k] = line[k] }
    at += 64
  }

  into[at..].copy_from(source[at..])
}
