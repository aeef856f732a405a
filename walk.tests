import sim
import tasks
import ./disk { Device, DeviceError, SimulatedDisk }
import ./helpers { birds }
import ./oneread { BlockRange, BlockSize, DamagedBlock, Index, Options }

with Device = SimulatedDisk {}

type Objects = Map<List<u8>, List<u8>>
type SmallBlock = Int where 9 <= it <= 80

fn build_birds() -> Index {
  oneread.build(Options { memory_budget: 1024, block_size: 32 }, (edit builder) => {
    for (name, value) in birds { builder.add(name, value) }
  })
}

// Returns the names that a walk gave, and the damaged block that it failed at, if any.
fn names_in(index: Index, start: Size, end: Size) -> (List<Text>, Size?) {
  var names = List<Text>()
  index.walk_blocks(BlockRange { start, end }, (name, _) => {
    names.push(name.utf8_lossy())
    :go_on
  }) catch DamagedBlock(damaged) {
    return (names, damaged.block)
  }

  (names, none)
}

test "a whole walk gives the birds in the disk's order, in one read" {
  index = build_birds()
  var given = List<(Text, Text)>()
  index.walk((name, value) => {
    given.push((name.utf8_lossy(), value.utf8_lossy()))
    :go_on
  })

  expect given == birds
  expect Device.bytes_read == 248 and Device.read_count == 1
}

test "a walk can be stopped" {
  var names = List<Text>()
  build_birds().walk((name, _) => {
    names.push(name.utf8_lossy())
    if names.size == 2 { :stop } else { :go_on }
  })

  expect names == ["owl", "heron"]
}

test "a walk of an empty store gives nothing and reads nothing" {
  index = oneread.build(Options { memory_budget: 1024 }, (edit _) => {})
  index.walk((_, _) => panic("there are no objects"))
  expect Device.read never called
}

test "a range gives the birds that begin in it" {
  index = build_birds()
  cases: List<(Size, Size, List<Text>, Int)> = [
    (0, 1, ["owl", "heron"], 64),
    (1, 2, ["tern"], 64),
    (2, 3, ["wren", ""], 64),
    (3, 4, ["swan"], 152),
    (4, 8, [], 120),
    (2, 100, ["wren", "", "swan"], 184),
    (3, 3, [], 0),
    (8, 9, [], 0),
    (1 << 56, 1 << 56, [], 0),
  ]

  (start, end, names, bytes_read) = cases[each(0..9)]
  expect names_in(index, start, end) == (names, none)
  expect Device.bytes_read == bytes_read and (Device.read_count == 0) == (bytes_read == 0)
}

test "a walk gives the birds before a damaged block, and another can start after it" {
  index = build_birds()
  Device.bytes[75] ^= 1
  expect names_in(index, 0, 8) == (["owl", "heron"], 2)
  expect names_in(index, 3, 8) == (["swan"], none)
  expect names_in(index, 0, 1) == (["owl", "heron"], none)
}

test "a damaged block after the range fails the walk, if the last bird has a byte there" {
  index = build_birds()
  Device.bytes[170] ^= 1
  expect names_in(index, 0, 4) == (["owl", "heron", "tern", "wren", ""], 5)
  expect names_in(index, 6, 8) == ([], none)
}

data Startled { name: Text }

test "the visitor's own failure passes through, and ends the walk" {
  expect build_birds().walk((name, _) => fail Startled { name: name.utf8_lossy() }) fails Startled {
    name: "owl",
  }
}

test "the visitor can look names up" {
  index = build_birds()
  var count = 0
  index.walk((name, value) => {
    expect index.get("swan") == copy "x".repeat(100).bytes and index.get(name) == copy value
    count += 1
    :go_on
  })

  expect count == 6
}

test "a failed read fails the walk, and isn't retried" {
  index = build_birds()
  Device.read.answer_next(:failed("unplugged"))
  expect names_in(index, 0, 8) fails DeviceError.failed("unplugged")
  expect Device.read.calls.size == 1
}

test "tasks walk one store at once, and a fault only ever fails a walk" {
  index = build_birds()
  expected: List<List<Text>> = [["owl", "heron"], ["tern"], ["wren", ""], ["swan"]]
  simulate(() => tasks.each_index(4, block => {
    walked = names_in(index, block, block + 1) catch DeviceError(_) { return }
    expect walked == (expected[block], none)
  }))
}
