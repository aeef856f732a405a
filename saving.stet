// Turns an index into bytes and back, so that a device can be used again without another build.
//
//   Offset  Bytes  Field
//   0       8      the format's name and version: "oneread2" if there's a label, or "oneread1"
//   8       8      the count of objects
//   16      8      the memory budget
//   24      8      the seed
//   32      8      the block size
//   40      8      the stream's size, which is the disk's without the blocks' headers
//   48      8      the salt of the blocks' checksums, which is less than 2^32
//   56      8      the count of bins
//   64      8      only in version 2, the label's size, which isn't 0
//   72      any    only in version 2, the label
//   next    any    the Elias-Fano list's lows and highs
//   last    4      a CRC-32C of all that
//
// Each number is little-endian. The first 64 bytes are the header, and all but the CRC is the body.

part of oneread

const unlabeled_format = "oneread1"
const labeled_format = "oneread2"
const saved_header_size = 64
const label_start = saved_header_size + 8

// The bytes are damaged, or didn't come from `Index.to_bytes`.
pub data DamagedIndex {}

DamagedIndex is Shown {
  fn text(self) -> Text { "these bytes aren't a saved index, or they've been damaged" }
}

// The format, for claims. The saved budget may be any, since earlier versions charged less.
internal spec fn Index.is_saved_as(self, saved: [u8]) -> Bool {
  saved.size >= saved_header_size + 4
    and @is_body(saved[..saved.size - 4])
    and saved.load_le32(saved.size - 4) == crc.crc32c_of(0, saved[..saved.size - 4])
}

spec fn Index.is_body(self, body: [u8]) -> Bool {
  body.size >= @list_start()
    and @has_label_in(body)
    and body.load_le64(8) == @object_count
    and budget_in(body) <= 1 << 56
    and body.load_le64(24) == @seed
    and body.load_le64(32) == @layout.block_size
    and body.load_le64(40) == @layout.stream_size
    and body.load_le64(48) == @layout.salt
    and body.load_le64(56) == @bin_count()
    and @first_bins.size == @layout.block_count()
    and elias_fano.encodes(body[@list_start()..], @first_bins.values, @bin_count())
}

// The memory budget that a saved index's header has.
spec fn budget_in(saved: [u8]) -> Int { Int(saved.le64(16) else 0) }

spec fn Index.has_label_in(self, body: [u8]) -> Bool {
  if @label.is_empty() { return body[..8] == unlabeled_format.bytes }
  body[..8] == labeled_format.bytes
    and body.load_le64(saved_header_size) == @label.size
    and body[label_start..@list_start()] == @label
}

spec fn Index.list_start(self) -> Int {
  if @label.is_empty() { saved_header_size } else { label_start + @label.size }
}

spec fn Index.is_same_but_for_budget(self, other: Index) -> Bool {
  (@object_count, @seed, @layout) == (other.object_count, other.seed, other.layout)
    and @label == other.label
    and @bin_count() == other.bin_count()
    and @first_bins.values == other.first_bins.values
}

pub fn Index.to_bytes(self) -> List<u8> {
  claim if @first_bins.size == @layout.block_count() { @is_saved_as(result) }
  claim result.size >= saved_header_size and budget_in(result) == @memory_budget

  numbers = [
    u64(@object_count),
    u64(@memory_budget),
    @seed,
    u64(@layout.block_size),
    u64(@layout.stream_size),
    u64(@layout.salt),
    u64(@bin_count()),
  ]

  format = if @label.is_empty() { unlabeled_format } else { labeled_format }
  var saved = copy format.bytes
  for i, number in numbers {
    invariant saved.size == 8 + 8 * i and saved[..8] == format.bytes
    invariant every done in 0..i { saved.load_le64(8 + 8 * done) == numbers[done] }

    saved.put_le64(number)
  }

  if not @label.is_empty() {
    saved.put_le64(u64(@label.size))
    saved.extend(@label)
  }

  saved.extend(@first_bins.encoded())
  spec body = saved
  prove if @first_bins.size == @layout.block_count() { @is_body(body) }
  saved.put_le32(crc.crc32c(0, saved))
  saved
}

// Loads a saved index. A `memory_budget` takes the place of the one that it was saved with, which
// may be too small if an earlier version saved it. Either way, it keeps its bins and its label.
pub fn Index.from_bytes(saved: [u8], memory_budget: Size? = none) -> Index
    fails DamagedIndex | BudgetTooSmall {
  spec allowed = if memory_budget is some(given) { given } else { budget_in(saved) }

  claim every index: Index {
    if index.is_saved_as(saved) {
      if index.memory_size() <= allowed {
        succeeds and result.is_same_but_for_budget(index)
      } else {
        fails BudgetTooSmall(refusal)
          and refusal.budget == allowed
          and refusal.needed == index.memory_size()
      }
    }
  }

  claim if succeeds { result.memory_size() <= result.memory_budget == allowed }
  claim never panics
  claim terminates

  parsed = SavedIndex.parse(saved) else fail DamagedIndex {}
  SavedIndex { object_count, saved_budget, seed, label, layout, first_bins } = take parsed
  budget = memory_budget else saved_budget
  needed = bins.memory_with_label(first_bins.allocated_bytes(), label.size)
  if needed > budget { fail BudgetTooSmall { budget, needed } }
  Index { object_count, memory_budget: budget, seed, label, layout, first_bins }
}

// What was saved of an index. Unlike an Index, it needn't fit its budget.
type SavedIndex {
  object_count: Size,
  saved_budget: Size,
  seed: u64,
  label: [u8],
  layout: Layout,
  first_bins: EliasFano,
}

// Returns none if the bytes are damaged.
fn SavedIndex.parse(saved: [u8]) -> SavedIndex? {
  if saved.size < saved_header_size + 4 { return none }
  body = saved[..saved.size - 4]
  if saved.load_le32(body.size) != crc.crc32c(0, body) { return none }

  (label, encoded) = try split_label(body)
  [object_count, budget, seed, block_size, stream_size, salt, bin_count] =
    body[8..saved_header_size].load_le64s(number => number) else return none
  layout = try Layout.new(try BlockSize.of(block_size), try Size.of(stream_size), try u32.of(salt))
  SavedIndex {
    object_count: try Size.of(object_count),
    saved_budget: try Size.of(budget),
    seed,
    label,
    layout,
    first_bins: try EliasFano.decode(encoded, layout.block_count(), try Size.of(bin_count)),
  }
}

// Returns the label, and the bytes after it. Its size comes first, so that nothing in a label can
// make part of a saved index pass for a whole one.
fn split_label(body: [u8]) -> ([u8], [u8])? {
  require body.size >= saved_header_size

  if body.starts_with(unlabeled_format) { return (body[..0], body[saved_header_size..]) }
  if not body.starts_with(labeled_format) { return none }

  size = try Size.of(try body.le64(saved_header_size))
  if size == 0 or size > body.size - label_start { return none }
  (body[label_start..label_start + size], body[label_start + size..])
}
