import ./disk { Device }

// These were constructed to have the same XXH64 hash, with the seed 0.
pub const colliding_names: List<Text> = ["00000000collides", "00116461rjY1adDw", "001487270bpWS96A"]

// In the disk's order with the seed 0. In blocks of 32 bytes, they take 248 bytes in 8 blocks.
pub const birds: List<(Text, Text)> = [
  ("owl", "hoots"),
  ("heron", "stands very still"),
  ("tern", "flies from pole to pole"),
  ("wren", ""),
  ("", "no name"),
  ("swan", "x".repeat(100)),
]

// A device that can't be written to, and where each read has to start where the last one ended.
// It allows one read out of turn, of up to `peek_size` bytes, and doesn't count that.
pub data Tape { bytes: List<u8>, offset: Size = 0, read_count: Int = 0, peek_size: Size = 0 }

pub Tape is Device {
  fn read(edit self, offset: Size, edit into: [u8]) -> Device.read {
    is_peek = offset != @offset
    if into.is_empty() or (is_peek and into.size > @peek_size) {
      panic("a read is out of turn, or is for nothing")
    }

    if offset + into.size > @bytes.size { return :failed("the read goes past the tape's end") }
    into.copy_from(@bytes[offset..offset + into.size])
    if is_peek {
      @peek_size = 0
    } else {
      @offset += into.size
      @read_count += 1
    }

    :done
  }

  fn append(self, _offset: Size, _bytes: [u8]) -> Device.append { panic("a tape was written to") }
}
