import codec
import ./disk { Device, SimulatedDisk }
import ./helpers {
  FewPasses, Objects, SmallBlock, birds, body_of, build_birds, build_from, finds_birds, walked,
  with_checksum, with_saved_budget,
}
import ./oneread { BudgetTooSmall, DamagedIndex, Index, Options, recover }
import ./plain { plain_disk }

with Device = SimulatedDisk {}

const survey = "birds, survey 12"

fn labeled(label: [u8], memory_budget: Size = 4096) -> Options {
  Options { memory_budget, block_size: 32, label }
}

fn build_elsewhere(options: Options) -> Index {
  with Device = SimulatedDisk {} { build_birds(options) }
}

test "an index tells its label without a read, and the disk is the same as without one" {
  index = build_birds(labeled(survey))
  expect index.label == survey.bytes and index.label.size == 16
  expect Device.read never called

  var unlabeled = SimulatedDisk {}
  _ = with Device = edit unlabeled { build_birds(Options { memory_budget: 4096, block_size: 32 }) }
  expect Device.bytes == unlabeled.bytes and Device.bytes.size == 248
  expect finds_birds(index)
}

test "a label isn't an object, whether or not one has that name" {
  index = build_birds(labeled(each("owl", "dodo")))
  expect index.get("owl") == copy "hoots".bytes and index.get("dodo") is none
  expect index.object_count == 6
  expect walked(index) == birds
}

test "any label comes back from a build, a load and a recovery, and changes no disk or answer" (
  objects: Objects,
  label: List<u8>,
  block_size: SmallBlock,
  seed: u64,
  passes: FewPasses,
) {
  options = Options { memory_budget: 1 << 20, block_size, seed, passes, label }
  built = build_from(objects, options)
  expect built.label == label
  expect Device.bytes == plain_disk(objects, block_size, seed)
  for name in objects.keys() + [label] { expect built.get(name) == objects.get(name) }
  expect Index.from_bytes(built.to_bytes()) == built
  expect recover(options, built.disk_size()) == built
}

test "a label that the budget can't hold is refused before a write or a read, with what would do" {
  label = List.filled(5000, u8(7))
  needed = 272 + 10_496
  budget = each(4096, needed - 1)
  expect build_birds(labeled(label, budget)) fails BudgetTooSmall(refusal)
    and refusal == BudgetTooSmall { budget, needed }
  expect recover(labeled(label, budget), 248) fails BudgetTooSmall(same)
    and same == BudgetTooSmall { budget, needed }
  expect Device.append never called and Device.read never called

  index = build_birds(labeled(label, needed))
  expect index.label == label and index.memory_size() == needed and finds_birds(index)
  expect recover(labeled(label, needed), 248) == index
}

test "the bins get what a label leaves of the budget" {
  // A label of 16 bytes is charged 272, and so is an index with the fewest bins.
  index = build_birds(labeled(survey, 272 + 272))
  expect index.bin_count() == build_elsewhere(labeled("", 272)).bin_count()
  expect index.bin_count() < build_elsewhere(labeled("", 272 + 272)).bin_count()
  expect index.memory_size() == 272 + 272 and finds_birds(index)
}

test "a label is saved with its index, and is there after loading" {
  labels: List<List<u8>> = [copy survey.bytes, [0, 255, 10], [0]]
  label = labels[each(0..3)]
  saved = build_birds(labeled(label)).to_bytes()
  index = Index.from_bytes(saved)
  expect index.label == label and Device.read never called
  expect finds_birds(index) and index.to_bytes() == saved
}

// What the version before labels saved for the birds.
fn unlabeled_birds() -> List<u8> {
  codec.from_hex(
    "6f6e6572656164310600000000000000001000000000000000000000000000002000000000000000"
      + "b800000000000000602f206200000000f800000000000000010f00104080803c0000005c741a88"
  ) else panic("the test's hex is valid")
}

test "an index with no label, or an empty one, is saved and loaded as it was before labels" {
  saved = unlabeled_birds()
  expect saved.size == 79 and codec.hex(saved[75..]) == "5c741a88"
  expect build_birds(Options { memory_budget: 4096, block_size: 32 }).to_bytes() == saved
  expect build_elsewhere(labeled("")).to_bytes() == saved

  index = Index.from_bytes(saved)
  expect index.label.is_empty() and finds_birds(index)
}

test "a label is saved after the header, in the format's second version" {
  unlabeled = unlabeled_birds()
  body = concat(["oneread2", unlabeled[8..64], u64(16).le_bytes(), survey, unlabeled[64..75]])
  expect build_birds(labeled(survey)).to_bytes() == with_checksum(body)
}

test "a recovery keeps, changes or removes a label" {
  saved = build_birds(labeled(survey)).to_bytes()
  expect recover(labeled(survey), 248).to_bytes() == saved
  checked = labeled("birds, checked")
  expect recover(checked, 248).to_bytes() == build_elsewhere(checked).to_bytes()
  expect recover(Options { memory_budget: 4096, block_size: 32 }, 248).to_bytes()
    == unlabeled_birds()
}

test "a store with no objects has a label too" {
  options = labeled("nothing yet")
  saved = oneread.build(options, (edit _) => {}).to_bytes()
  expect Device.append never called
  expect Index.from_bytes(saved).label == "nothing yet".bytes
  expect recover(options, 0).to_bytes() == saved
}

test "a labeled index is refused with any byte changed, cut short or with a byte added" {
  saved = build_birds(labeled(survey)).to_bytes()
  for position in 0..saved.size {
    for change in 1..256 {
      var damaged = copy saved
      damaged[position] ^= u8(change)
      expect Index.from_bytes(damaged) fails DamagedIndex {}
    }

    expect Index.from_bytes(saved[..position]) fails DamagedIndex {}
  }

  expect Index.from_bytes(saved + [u8(0)]) fails DamagedIndex {}
}

test "it's refused when cut short or added to, even if it then ends with a good checksum" {
  saved = build_birds(labeled(each(copy survey.bytes, unlabeled_birds()))).to_bytes()
  for size in 0..=saved.size {
    if size == saved.size - 4 { continue }
    expect Index.from_bytes(with_checksum(saved[..size])) fails DamagedIndex {}
  }
}

test "a wrong size for the label is refused, even with a good checksum" {
  saved = build_birds(labeled(survey)).to_bytes()
  var body = body_of(saved)
  body.store_le64(64, each(0, 15, 17, 28, 1 << 56, u64.max_value()))
  expect Index.from_bytes(with_checksum(body)) fails DamagedIndex {}

  // An empty label is never saved with a size.
  body.store_le64(64, 0)
  body.remove_range(72, 72 + 16)
  expect Index.from_bytes(with_checksum(body)) fails DamagedIndex {}
}

test "a saved index is refused if its budget holds its list but not its label" {
  built = build_birds(labeled(survey))
  (saved, needed) = (built.to_bytes(), built.memory_size())
  expect Index.from_bytes(with_saved_budget(saved, needed - 1)) fails BudgetTooSmall(refusal)
    and refusal == BudgetTooSmall { budget: needed - 1, needed }
  expect Index.from_bytes(with_saved_budget(saved, needed)).label == survey.bytes
}

test "an index that's loaded with a budget reports it and is saved with it, and keeps its bins" {
  built = build_birds(labeled(each("", survey)))
  index = Index.from_bytes(built.to_bytes(), memory_budget: 1_000_000)
  expect index.memory_budget == 1_000_000 and Index.from_bytes(index.to_bytes()) == index
  expect index.bin_count() == built.bin_count() and index.label == built.label
  expect finds_birds(index)
  expect Index.from_bytes(index.to_bytes(), memory_budget: 4096).to_bytes() == built.to_bytes()
}

test "a budget that's given has to hold the index and its label, even if the saved one does" {
  (label, needed) = each(("", 288), (survey, 288 + 272))
  saved = build_birds(labeled(label)).to_bytes()
  for budget in [0, 100, needed - 1] {
    expect Index.from_bytes(saved, budget) fails BudgetTooSmall(refusal)
      and refusal == BudgetTooSmall { budget, needed }
  }

  expect Index.from_bytes(saved, needed).memory_budget == needed
}

test "an index with any byte changed is refused as damaged, whatever budget is given" {
  memory_budget = each(0, 100, 4096, 1 << 56)
  for position in 0..79 {
    var damaged = unlabeled_birds()
    for _ in 1..256 {
      damaged[position] +%= 1
      expect Index.from_bytes(damaged, memory_budget) fails DamagedIndex {}
    }
  }
}
