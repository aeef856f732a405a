fn bytes_at(offset: Size, size: Size) -> List<u8> {
  var bytes = List.filled(size, u8(0))
  read(offset, edit bytes)
  bytes
}

test "the simulated disk returns what was appended, and counts its reads" {
  var simulated = SimulatedDisk {}
  with Device = edit simulated {
    append(0, "abc")
    append(3, "de")
    expect bytes_at(2, 3) == "cde".bytes and bytes_at(0, 1) == "a".bytes
  }

  expect simulated.read_count == 2 and simulated.bytes_read == 4
}

test "a read past the disk's end fails" with Device = SimulatedDisk { bytes: [1, 2, 3] } {
  expect bytes_at(1, 3) fails :failed("the read goes past the disk's end")
}

test "an append anywhere but the end changes nothing" with Device = SimulatedDisk { bytes: [1] } {
  expect append(each(0, 2), "x") fails :failed(_)
  expect Device.bytes == [1]
}

test "a wait that's given up is a failure" with Device = SimulatedDisk {} {
  Device.read.answer_next(:timed_out)
  expect bytes_at(0, 0) fails :timed_out
  Device.append.answer_next(:canceled)
  expect append(0, "x") fails :canceled
}

test "a read of any size, from any place, gives those bytes" {
  bytes = List.filled_by(250, i => u8(i))
  offset = each(0, 1, 50)
  with Device = SimulatedDisk { bytes } {
    for size in 0..=200 {
      expect bytes_at(offset, size) == bytes[offset..offset + size]
    }
  }
}

test "a long append arrives whole" with Device = SimulatedDisk { bytes: [1] } {
  long = List.filled_by(300_000, i => u8(i % 251))
  append(1, long)
  expect Device.bytes == concat([[1], long])
}
