import codec
import ./disk { Device, SimulatedDisk }
import ./helpers {
  body_of, build_birds, build_elsewhere, build_from, finds_birds, is_right_in_one_read, labeled,
  roomy, sample, survey, unlabeled_birds, walked, with_checksum, with_saved_budget,
}
import ./oneread { BudgetTooSmall, DamagedIndex, Index, Options, build, recover }
import ./test/support { change_salt }

with Device = SimulatedDisk {}

test "a saved index comes back the same, and reads the same disk" {
  objects = sample(each(0, 1, 2000))
  built = build_from(objects, Options { ..roomy, seed: u64.max_value() })
  index = Index.from_bytes(built.to_bytes())
  expect index == built
  expect objects.all((name, _) => is_right_in_one_read(index, objects, name))
}

test "a label is saved with its index, and is there after loading" {
  labels: List<List<u8>> = [copy survey.bytes, [0, 255, 10], [0]]
  label = labels[each(0..3)]
  saved = build_birds(labeled(label)).to_bytes()
  index = Index.from_bytes(saved)
  expect index.label == label and Device.read never called
  expect finds_birds(index) and index.to_bytes() == saved
}

test "a label is saved after the header, in the format's second version" {
  unlabeled = unlabeled_birds()
  body = concat(["oneread2", unlabeled[8..64], u64(16).le_bytes(), survey, unlabeled[64..75]])
  expect build_birds(labeled(survey)).to_bytes() == with_checksum(body)
}

test "a saved index that's cut short or has a damaged byte is refused" {
  saved = build_from(sample(20), roomy).to_bytes()
  for position in 0..saved.size {
    var damaged = copy saved
    damaged[position] ^= 1
    expect Index.from_bytes(damaged) fails DamagedIndex {}
    expect Index.from_bytes(saved[..position]) fails DamagedIndex {}
  }
}

test "a labeled index is refused with any byte changed, cut short or with a byte added" {
  saved = build_birds(labeled(survey)).to_bytes()
  for position in 0..saved.size {
    for change in 1..256 {
      var damaged = copy saved
      damaged[position] ^= u8(change)
      expect Index.from_bytes(damaged) fails DamagedIndex {}
    }

    expect Index.from_bytes(saved[..position]) fails DamagedIndex {}
  }

  expect Index.from_bytes(saved + [u8(0)]) fails DamagedIndex {}
}

test "a labeled index that's cut short or added to is refused, even with a good checksum" {
  saved = build_birds(labeled(each(copy survey.bytes, unlabeled_birds()))).to_bytes()
  for size in 0..=saved.size {
    if size == saved.size - 4 { continue }
    expect Index.from_bytes(with_checksum(saved[..size])) fails DamagedIndex {}
  }
}

test "a saved index with a wrong size for its label is refused, even with a good checksum" {
  saved = build_birds(labeled(survey)).to_bytes()
  var body = body_of(saved)
  body.store_le64(64, each(0, 15, 17, 28, 1 << 56, u64.max_value()))
  expect Index.from_bytes(with_checksum(body)) fails DamagedIndex {}

  // An empty label is never saved with a size.
  body.store_le64(64, 0)
  body.remove_range(72, 72 + 16)
  expect Index.from_bytes(with_checksum(body)) fails DamagedIndex {}
}

test "a saved index with any byte changed is refused as damaged, whatever budget is given" {
  memory_budget = each(0, 100, 4096, 1 << 56)
  for position in 0..79 {
    var damaged = unlabeled_birds()
    for _ in 1..256 {
      damaged[position] +%= 1
      expect Index.from_bytes(damaged, memory_budget) fails DamagedIndex {}
    }
  }
}

test "a saved index with a forged checksum can't cause a panic or a wrong value" {
  objects = sample(20)
  saved = build_from(objects, roomy).to_bytes()
  for bit in 0..(saved.size - 4) * 8 {
    var forged = body_of(saved)
    forged[bit / 8] ^= u8(1) << (bit % 8)
    found = Index.from_bytes(with_checksum(forged)).get("object 3") catch _ { continue }
    if found is not none { expect found == objects.get("object 3".bytes) }
  }
}

test "a saved index that needs more than its budget is refused, with the bytes needed" {
  objects = sample(100)
  built = build_from(objects, Options { memory_budget: 6000, block_size: 9 })
  (list_bytes, needed) = (built.first_bins.allocated_bytes(), built.memory_size())
  expect 2048 < list_bytes <= 4096

  // An earlier version charged 4096 + 256 bytes for this list.
  for budget in [0, list_bytes - 1, 4096 + 256, needed - 1] {
    expect Index.from_bytes(with_saved_budget(built.to_bytes(), budget)) fails BudgetTooSmall(
      refusal
    ) and refusal == BudgetTooSmall { budget, needed }
  }

  index = Index.from_bytes(with_saved_budget(built.to_bytes(), needed))
  expect index.memory_budget == index.memory_size() == needed
  expect objects.all((name, _) => is_right_in_one_read(index, objects, name))
}

test "a saved index is refused if its budget holds its list but not its label" {
  built = build_birds(labeled(survey))
  (saved, needed) = (built.to_bytes(), built.memory_size())
  expect Index.from_bytes(with_saved_budget(saved, needed - 1)) fails BudgetTooSmall(refusal)
    and refusal == BudgetTooSmall { budget: needed - 1, needed }
  expect Index.from_bytes(with_saved_budget(saved, needed)).label == survey.bytes
}

test "an index that's loaded with a budget reports it and is saved with it, and keeps its bins" {
  built = build_birds(labeled(each("", survey)))
  index = Index.from_bytes(built.to_bytes(), memory_budget: 1_000_000)
  expect index.memory_budget == 1_000_000 and Index.from_bytes(index.to_bytes()) == index
  expect index.bin_count() == built.bin_count() and index.label == built.label
  expect finds_birds(index)
  expect Index.from_bytes(index.to_bytes(), memory_budget: 4096).to_bytes() == built.to_bytes()
}

test "a load's budget has to hold the index and its label, even if the saved one does" {
  (label, needed) = each(("", 288), (survey, 288 + 272))
  saved = build_birds(labeled(label)).to_bytes()
  for budget in [0, 100, needed - 1] {
    expect Index.from_bytes(saved, budget) fails BudgetTooSmall(refusal)
      and refusal == BudgetTooSmall { budget, needed }
  }

  expect Index.from_bytes(saved, needed).memory_budget == needed
}

test "an index that an earlier version charged less for is refused, but can be recovered" {
  options = Options { memory_budget: 5376, block_size: 512 }
  value = "x".repeat(50)
  saved = oneread
    .build(options, (edit builder) => {
      for i in 0..20_000 { builder.add("{i}", value) }
    })
    .to_bytes()

  earlier = with_saved_budget(saved, 4352)
  expect Index.from_bytes(earlier) fails BudgetTooSmall { budget: 4352, needed: 5376 }

  index = recover(Options { ..options, memory_budget: 4352 }, 1_146_810)
  expect index.memory_size() == 2304
  reads_before = Device.read_count
  for i in 0..20_000 { expect index.get("{i}") == copy value.bytes }
  expect Device.read_count == reads_before + 20_000
}

test "an index with no label, or an empty one, is saved and loaded as it was before labels" {
  saved = unlabeled_birds()
  expect saved.size == 79 and codec.hex(saved[75..]) == "5c741a88"
  expect build_birds(Options { memory_budget: 4096, block_size: 32 }).to_bytes() == saved
  expect build_elsewhere(labeled("")).to_bytes() == saved

  index = Index.from_bytes(saved)
  expect index.label.is_empty() and finds_birds(index)
}

fn from_base64(lines: [Str]) -> List<u8> {
  codec.from_base64(lines.join("")) else panic("the test's base64 is valid")
}

const birds_salt: u32 = 1_740_938_762

// The first version's salt left out the values, so its checksums differ.
test "what the first version wrote still opens, and is still what's written but for the salt" {
  old_disk = from_base64([
    "KCzI3gAAAAAEF3Rlcm5mbGllcyBmcm9tnxUPEA0AAAAgcG9sZSB0byBwb2xlAAAFc6griBAAAAARaGVy",
    "b25zdGFuZHMgdmVy574LnAcAAAB5IHN0aWxs",
  ])

  old_index = from_base64([
    "b25lcmVhZDEDAAAAAAAAAAAEAAAAAAAABQAAAAAAAAAYAAAAAAAAADcAAAAAAAAAv+Vl+wAAAABXAAAA",
    "AAAAAAAYAAAAAAYAAAV6bR4=",
  ])

  birds = [("heron", "stands very still"), ("tern", "flies from pole to pole"), ("", "")]
  built = build(Options { memory_budget: 1024, block_size: 24, seed: 5 }, (edit builder) => {
    for (name, value) in birds { builder.add(name, value) }
  })

  var index = Index.from_bytes(old_index)
  with Device = SimulatedDisk { bytes: old_disk } {
    for (name, value) in birds { expect index.get(name) == copy value.bytes }
    expect walked(index)
      == [("tern", "flies from pole to pole"), ("", ""), ("heron", "stands very still")]
  }

  expect index.to_bytes() == old_index
  expect built.layout.salt == birds_salt
  index.layout.salt = birds_salt
  var resealed = copy old_disk
  change_salt(edit resealed, 24, birds_salt)
  expect Device.bytes == resealed and built.to_bytes() == index.to_bytes()
}
