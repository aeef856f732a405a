// The words that claims use for what a device did. Each is about the calls that the function with
// the claim has made so far. None of this runs.

import ./disk { Device }

// Every read that succeeded gave the bytes that this disk has there.
pub spec fn device_holds(contents: [u8]) -> Bool {
  every Device.read(offset, into) returned answer {
    if answer is :done {
      offset + into.size <= contents.size and into == contents[offset..offset + into.size]
    }
  }
}

// Some read succeeded, and ended just here.
pub spec fn has_read_up_to(end: Int) -> Bool {
  any Device.read(offset, into) returned answer { answer is :done and offset + into.size == end }
}

// No read went past `end`.
pub spec fn reads_end_by(end: Int) -> Bool {
  every Device.read(offset, into) returned _ { offset + into.size <= end }
}

// No read went past `end`, unless it began at `start` or later.
pub spec fn reads_end_by_or_start_from(end: Int, start: Int) -> Bool {
  every Device.read(offset, into) returned _ { offset + into.size <= end or offset >= start }
}

// All the bytes that the device has been given, in order.
pub spec fn appended() -> List<u8> { Device.append.calls.flat_map(call => call.args.bytes) }

pub spec fn all_appends_worked() -> Bool {
  every Device.append(_, _) returned answer { answer is :done }
}
