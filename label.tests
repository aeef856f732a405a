import ./disk { Device, SimulatedDisk }
import ./helpers { birds }
import ./oneread { BudgetTooSmall, Index, Options, recover }
import ./plain { plain_disk }

with Device = SimulatedDisk {}

type Objects = Map<List<u8>, List<u8>>
type SmallBlock = Int where 9 <= it <= 80
type FewPasses = Int where 1 <= it <= 3

const survey = "birds, survey 12"

fn labeled(label: [u8], memory_budget: Size = 4096) -> Options {
  Options { memory_budget, block_size: 32, label }
}

fn build_birds(options: Options) -> Index {
  oneread.build(options, (edit builder) => {
    for (name, value) in birds { builder.add(name, value) }
  })
}

fn build_elsewhere(options: Options) -> Index {
  with Device = SimulatedDisk {} { build_birds(options) }
}

fn finds_birds(index: Index) -> Bool {
  birds.all(((name, value)) => index.get(name) == copy value.bytes)
}

test "an index tells its label without a read, and the disk is the same as without one" {
  index = build_birds(labeled(survey))
  expect index.label == survey.bytes and index.label.size == 16
  expect Device.read never called

  var unlabeled = SimulatedDisk {}
  _ = with Device = edit unlabeled { build_birds(Options { memory_budget: 4096, block_size: 32 }) }
  expect Device.bytes == unlabeled.bytes and Device.bytes.size == 248
  expect finds_birds(index)
}

test "a label isn't an object, whether or not one has that name" {
  index = build_birds(labeled(each("owl", "dodo")))
  expect index.get("owl") == copy "hoots".bytes and index.get("dodo") is none
  expect index.object_count == 6

  var given = List<(Text, Text)>()
  index.walk((name, value) => {
    given.push((name.utf8_lossy(), value.utf8_lossy()))
    :go_on
  })

  expect given == birds
}

test "any label comes back from a build and a recovery, and changes no disk or answer" (
  objects: Objects,
  label: List<u8>,
  block_size: SmallBlock,
  seed: u64,
  passes: FewPasses,
) {
  options = Options { memory_budget: 1 << 20, block_size, seed, passes, label }
  built = oneread.build(options, (edit builder) => {
    for name, value in objects { builder.add(name, value) }
  })

  expect built.label == label
  expect Device.bytes == plain_disk(objects, block_size, seed)
  for name in objects.keys() + [label] { expect built.get(name) == objects.get(name) }
  expect recover(options, built.disk_size()) == built
}

test "a label that the budget can't hold is refused before a write or a read, with what would do" {
  label = List.filled(5000, u8(7))
  needed = 272 + 10_496
  budget = each(4096, needed - 1)
  expect build_birds(labeled(label, budget)) fails BudgetTooSmall(refusal)
    and refusal == BudgetTooSmall { budget, needed }
  expect recover(labeled(label, budget), 248) fails BudgetTooSmall(same)
    and same == BudgetTooSmall { budget, needed }
  expect Device.append never called and Device.read never called

  index = build_birds(labeled(label, needed))
  expect index.label == label and index.memory_size() == needed and finds_birds(index)
  expect recover(labeled(label, needed), 248) == index
}

test "the bins get what a label leaves of the budget" {
  // A label of 16 bytes is charged 272, and so is an index with the fewest bins.
  index = build_birds(labeled(survey, 272 + 272))
  expect index.bin_count() == build_elsewhere(labeled("", 272)).bin_count()
  expect index.bin_count() < build_elsewhere(labeled("", 272 + 272)).bin_count()
  expect index.memory_size() == 272 + 272 and finds_birds(index)
}
