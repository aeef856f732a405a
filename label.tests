import bytes
import ./disk { Device, SimulatedDisk }
import ./helpers {
  FewPasses, Objects, SmallBlock, birds, build_birds, build_elsewhere, build_from, finds_birds,
  labeled, roomy, sample, survey, unlabeled_birds, walked,
}
import ./oneread { BudgetTooSmall, Index, Options, recover }
import ./plain { plain_disk }
import ./test/support { least_budget }

with Device = SimulatedDisk {}

test "an index tells its label without a read, and the disk is the same as without one" {
  index = build_birds(labeled(survey))
  expect index.label == survey.bytes and index.label.size == 16
  expect Device.read never called

  var unlabeled = SimulatedDisk {}
  _ = with Device = edit unlabeled { build_birds(Options { memory_budget: 4096, block_size: 32 }) }
  expect Device.bytes == unlabeled.bytes and Device.bytes.size == 248
  expect finds_birds(index)
}

test "a label isn't an object, whether or not one has that name" {
  index = build_birds(labeled(each("owl", "dodo")))
  expect index.get("owl") == copy "hoots".bytes and index.get("dodo") is none
  expect index.object_count == 6
  expect walked(index) == birds
}

test "any label comes back from a build, a load and a recovery, and changes no disk or answer" (
  objects: Objects,
  label: List<u8>,
  block_size: SmallBlock,
  seed: u64,
  passes: FewPasses,
) {
  options = Options { memory_budget: 1 << 20, block_size, seed, passes, label }
  built = build_from(objects, options)
  expect built.label == label
  expect Device.bytes == plain_disk(objects, block_size, seed)
  for name in objects.keys() + [label] { expect built.get(name) == objects.get(name) }
  expect Index.from_bytes(built.to_bytes()) == built
  expect recover(options, built.disk_size()) == built
}

test "a label that the budget can't hold is refused before a write or a read, with what would do" {
  label = List.filled(5000, u8(7))
  needed = 272 + 10_496
  budget = each(4096, needed - 1)
  expect build_birds(labeled(label, budget)) fails BudgetTooSmall(refusal)
    and refusal == BudgetTooSmall { budget, needed }
  expect recover(labeled(label, budget), 248) fails BudgetTooSmall(same)
    and same == BudgetTooSmall { budget, needed }
  expect Device.append never called and Device.read never called

  index = build_birds(labeled(label, needed))
  expect index.label == label and index.memory_size() == needed and finds_birds(index)
  expect recover(labeled(label, needed), 248) == index
}

test "the least budget jumps where a label outgrows one of the allocator's steps" {
  (size, least, least_for_more) = each(
    (2048, 2576, 5648),
    (64 << 10, 82_448, 98_832),
    (4 << 20, 4_325_904, 6_423_056),
    (16 << 20, 16_908_816, 21_103_120),
    (32 << 20, 33_686_032, 35_783_184),
  )

  expect least_budget(labeled(List.filled(size, u8(1))), (edit _) => {}) == least
  expect least_budget(labeled(List.filled(size + 1, u8(1))), (edit _) => {}) == least_for_more
}

test "the bins get what a label leaves of the budget" {
  // A label of 16 bytes is charged 272, and so is an index with the fewest bins.
  index = build_birds(labeled(survey, 272 + 272))
  expect index.bin_count() == build_elsewhere(labeled("", 272)).bin_count()
  expect index.bin_count() < build_elsewhere(labeled("", 272 + 272)).bin_count()
  expect index.memory_size() == 272 + 272 and finds_birds(index)
}

test "a recovery keeps, changes or removes a label" {
  saved = build_birds(labeled(survey)).to_bytes()
  expect recover(labeled(survey), 248).to_bytes() == saved
  checked = labeled("birds, checked")
  expect recover(checked, 248).to_bytes() == build_elsewhere(checked).to_bytes()
  expect recover(Options { memory_budget: 4096, block_size: 32 }, 248).to_bytes()
    == unlabeled_birds()
}

test "a store with no objects keeps its label through a load and a recovery" {
  options = labeled("nothing yet")
  saved = oneread.build(options, (edit _) => {}).to_bytes()
  expect Device.append never called
  expect Index.from_bytes(saved).label == "nothing yet".bytes
  expect recover(options, 0).to_bytes() == saved
}

test "the runtime agrees that an index with a label fits its budget" {
  label = List.filled(each(1, 16, 1000, 100_000), u8(1))
  index = build_from(sample(each(0, 3000)), Options { ..roomy, memory_budget: 140_000, label })
  expect bytes.memory_size(index) is some(measured) and label.size < measured <= index.memory_size()
  expect index.memory_size() <= 140_000
}
