# oneread
This Stet package stores a set of named objects that never changes, and fetches any of them with one contiguous read. It's for when you have millions or billions of objects and very little memory to index them. It lays the objects end to end on a disk with no padding, and keeps only a few bits of memory for each block. Two billion small objects on 16 GB of disk need an index of 2.8 MB.

Objects are sorted into bins by a hash of their names, and the index is an Elias-Fano list of the first bin in each block. A lookup hashes the name, reads the blocks that may hold its bin, and compares whole names there. The idea is that of PaCHash, by Kurpicz, Lehmann and Sanders.

## A first program
Run these commands in an empty folder, with the path of this package's folder in place of `../oneread`:

```sh
stet new . tool empty
stet add ../oneread local/oneread
```

Replace src/main.stet with this program. It builds a store of two objects on a simulated disk, and looks one of them up.

```stet
import local/oneread { Options }
import local/oneread/disk { Device, SimulatedDisk }

fn main() {
  var disk = SimulatedDisk {}
  with Device = edit disk {
    index = oneread.build(Options { memory_budget: 1024 }, (edit builder) => {
      builder.add("heron", "stands very still")
      builder.add("tern", "flies from pole to pole")
    })

    if index.get("tern") is some(value) { Console.print(value.utf8_lossy()) }
  }

  Console.print("{disk.read_count} read")
}
```

Then run it:

```sh
stet run
```

It prints:

```text
flies from pole to pole
1 read
```

The package reads and writes through the port `Device`. To keep your objects in a real file, provide a device like the one in demo/on_file.stet.

## The calls and their options
Names and values are any bytes, of any size. On the disk, an object takes its name, its value, and two bytes if both are under 128 bytes long.

| Call | What it does | How it can fail |
|-|-|-|
| `build(options, source)` | Writes the objects that `source` adds to an empty device, and returns their index. | `BudgetTooSmall`, `DuplicateName`, `SourceChanged`, `UnevenHashes`, `DeviceError`, or as `source` does |
| `index.get(name)` | Returns the value, or none. | `DamagedBlock`, `DeviceError` |
| `index.locate(name)` | Returns the range of blocks that `get` would read. | |
| `index.walk(visit)` | Gives `visit` each object's name and value, in the disk's order. | `DamagedBlock`, `DeviceError`, or as `visit` does |
| `index.walk_blocks(range, visit)` | The same, for the objects that begin in a `BlockRange`. | The same |
| `recover(options, disk_size)` | Returns the index of the store on the device. | `BudgetTooSmall`, `DamagedStore`, `DeviceError` |
| `index.to_bytes()`, `Index.from_bytes(saved)` | Save the index, and load it again. | `DamagedIndex`, `BudgetTooSmall` |
| `Index.from_bytes(saved, memory_budget)` | Loads it with that budget in place of its saved one. It keeps its bins and label. | `DamagedIndex`, `BudgetTooSmall` |
| `label`, `object_count`, `seed`, `block_size()`, `memory_size()`, `disk_size()`, `block_count()`, `bin_count()` | Describe an index, without using the device. | |

| Option | Default | Meaning |
|-|-|-|
| `memory_budget` | | The most bytes that the index may keep, with its label. The builder takes the most bins that fit. |
| `block_size` | 4096 | From 9 bytes to 4 GiB, of which 8 are a header. |
| `passes` | 1 | With n passes, `source` is called n times, and the build holds about 1/n of the objects in memory. |
| `seed` | 0 | The seed of the hash, XXH64. It isn't cryptographic, so crafted names can make reads longer, though not wrong. |
| `label` | empty | Any bytes, which the index keeps and is saved with. |

## Choosing a budget
A byte for each block, plus 4 KB, is a good budget, at which a lookup reads at most a seventh of a needless block on average. The bins need at least about 2.1 bits a block, at which a lookup reads one needless block, and each further bit halves that.

The budget also pays for the label, and for [what the allocator adds](#what-the-allocator-adds). So don't work out the least budget yourself. If yours is too small, `build` and `recover` fail with `BudgetTooSmall` before they write or read anything, and its field `needed` has the least that will do.

## Labels
A label is a note of your own that the index keeps and is saved with, such as which file holds the store. This program saves an index with a label, and loads it again:

```stet
import local/oneread { Index, Options }
import local/oneread/disk { Device, SimulatedDisk }

fn main() {
  options = Options { memory_budget: 4096, label: "birds, survey 12".bytes }
  saved = with Device = SimulatedDisk {} {
    oneread.build(options, (edit builder) => builder.add("owl", "hoots")).to_bytes()
  }

  Console.print(Index.from_bytes(saved).label.utf8_lossy())  // birds, survey 12
}
```

A label isn't on the disk and isn't an object, so to change it, call `recover` with another. It can have any length, but the index keeps it in memory, so **the budget pays for it**, and the bins get the rest. An empty label is free.

A label changes no answer on a sound disk. On a damaged one it may change which lookups fail, since fewer bins make for longer reads.

## Walking a store
A walk gives you each object's name and value, in the disk's order.

```stet
import local/oneread { Index }

fn print_names(index: Index) {
  index.walk((name, value) => {
    Console.print("{name.utf8_lossy()}: {value.size} bytes")
    :go_on  // Or :stop.
  })
}
```

A walk reads forward about a MiB at a time, and holds that, a block's records and the object that it's in. `visit` may look names up, or add the objects to a build on another device, as demo/copy.stet does.

`walk_blocks` cuts its range to the store's end, and reads past the range only to finish its last object. So ranges that divide the blocks also divide the objects. At a damaged block, a walk gives the objects that end before that block, and then fails with its number. To lose only the objects with a byte there, walk on from the next block. That may be past your range's end, and a `BlockRange` can't start after it ends, so compare them first.

A walk has two limits on a bad disk:
- **A long stretch of damage is slow to pass.** Each walk that starts in it reads up to a MiB and gets one block further. Passing 256 MiB that way read 69 GB in the default blocks, and 550 GB in blocks of 512.
- **A failed read hides up to a MiB of sound objects,** or a block's if that's larger, and names no block to walk on from. None of the objects that end in that read are given, though `get` or a walk of a shorter range may still find them.

## Recovering an index
If you keep a store's size, block size and seed, its index can always be made again from the disk. Do that for an index that's lost, or one that you want with another label or with the bins that another budget buys.

```stet
import local/oneread { Index, Options }

// The disk doesn't have the label, so this gives that again too.
fn with_larger_budget(index: Index) -> Index {
  options = Options {
    memory_budget: 1 << 20,
    block_size: index.block_size(),
    seed: index.seed,
    label: index.label,
  }

  oneread.recover(options, index.disk_size())
}
```

`recover` takes one whole walk, and gives the index that `build` would with the same options. It fails with `DamagedStore` unless the bytes are one whole store with that block size and seed, and with a `DeviceError` if the size is beyond the device's end. If the store takes more than one read, it also looks at the last block before it allocates the index, so that a wrong size can't use up your memory.

## Building a store from part of another
**Give a part of a store its own seed.** A store is in the order of its hashes, so with the same seed, the objects from a range of its blocks crowd into a few bins. Lookups then read many needless blocks, and passes save little memory. So a build divides the hashes into 64 equal ranges, and fails with `UnevenHashes` if it has 1,000 objects or more and at least 16 ranges have no name. That comes after it has written them, so discard the device's bytes.

The rule doesn't catch these cases:
- A part with under 1,000 objects, or with more than about three quarters of the store.
- Names that are uneven but reach 49 ranges, such as a part with a few other objects added, small parts from all over a store, or crafted names.
- A store that already exists, since only a build is ever refused.

## Demos
In this package's folder, `stet build demo/main.stet -o tmp/demo && tmp/demo` prints:

    100001 objects fill 1365 blocks
    The index has 19287 bins, in 1280 bytes
    caption/42: 37 bytes, after reading 1 block
    film: 100000 bytes, after reading 26 blocks
    caption/100000: absent, after reading 1 block
    The disk was read 3 times

demo/on_file.stet puts a real file behind `Device`, and saves the index for the next run. demo/copy.stet copies a store to one with larger blocks, and demo/check.stet recovers a store's index and lists its objects.

## Speed
These were all measured with this version, on four cores of a virtual AMD EPYC. The benchmarks use the simulated disk. Each time is the middle one of three runs, but the table's last row was run once. The machine was shared, and a build's time varied the most.

`stet build bench/paths.stet -o tmp/paths && tmp/paths 20000000 5000000` stores 20 million objects with names like paths in 3.55 GB, with a byte of index for each block. The build takes 4.8 s, the 5 million lookups take 5.5 s, and memory peaks at 3.87 GB.

`stet build bench/main.stet -o tmp/bench && tmp/bench 20000000 200 1` gives the second row below, with a budget of 6 bits a block. A lookup's time includes copying its blocks and checking their CRCs.

| Objects | Bytes in a value | Disk | Index | Passes | Build | `locate` | Hit | Miss | Blocks a lookup |
|-:|-:|-:|-:|-:|-:|-:|-:|-:|-:|
| 200,000 | 0 to 20,000 | 2.0 GB | 295 KB | 1 | 1.0 s | 0.06 µs | 2.4 µs | 0.9 µs | 2.45 |
| 20 million | 0 to 200 | 2.1 GB | 369 KB | 1 | 2.2 s | 0.05 µs | 1.1 µs | 1.1 µs | 1.15 |
| 2 billion | 0 to 4 | 16.0 GB | 2.8 MB | 8 | 270 s | 0.07 µs | 1.9 µs | 2.8 µs | 1.10 |

A build uses all the cores, apart from calling `source` and the device. It holds a pass's objects and 8 bytes more for each, and frees them as it writes. Under a task's memory limit, allow up to four times that, since spare capacity counts. Its buffers take more: 8 MB or so, and a copy of the largest object. A few large objects won't divide evenly among the passes.

From a file in the page cache, on one core, a walk of 20 million objects in 2.1 GB takes 0.3 s and a recovery 1.1 s. Either program peaks at under 5 MB.

## What's proved, and what's only tested
These are proved for any objects, block size, seed, budget, label and number of passes:
- **Exact bytes, and never another object.** After a build succeeds, `get` returns each stored name's own value, and none for any other name, even if hashes collide. It can only fail if the read does. That supposes that the device reads back what it was given, and that every pass added the same objects.
- **One read.** `get` reads the device at most once, and never writes to it. It reads just the range that `locate` gives, which has every block that may hold the name's bin and no other.
- **No padding.** A build that succeeds has written the objects' records end to end, 8 bytes of header for each block, and nothing else. Each write goes where the last one ended.
- **The budget.** An index's `memory_size()` is within the budget that you gave, or that it was saved with. It counts all of the bins and the label, and at least 256 bytes more. A build or a recovery takes so many bins that one more would put `memory_size()` over the budget, unless there's already one for each byte of the disk. The memory that an index really takes is only tested.
- **Duplicates.** A build can't succeed if its passes add the same objects, and two of those share a name.
- **Saving.** A built or recovered index that's saved always loads, and then gives the same exact answers. Whatever budget was saved with it, it loads in the same way with one that holds it, and is otherwise refused with the bytes needed.
- **Labels.** A built or recovered index has its options' label, byte for byte, and has it still after it's saved and loaded. On an undamaged disk, no label changes what a lookup returns.
- **Walking.** On a device that holds the index's store, `walk_blocks` gives its range's objects in order, each once and byte for byte, and no others. It gives them all unless `visit` stops it or fails, or a read fails. On any device, it never writes, and reads forward from the range's start and no byte twice.
- **Recovering.** If `recover` succeeds on a device that holds a store with that size, block size and seed, then its index gives exact answers in one read, and its `object_count` is right. A recovery never writes, and reads no byte twice but for the last block's. It allocates no index until the device has given it the last byte of the size.
- **Bad input.** Whatever the bytes, `from_bytes` doesn't panic or hang, and `get` and `recover` don't panic unless the device does. `get` never answers, even with none, after a failed read or a block whose checksum is wrong. But a forged index can make `get` run out of memory, so only load one that you trust.

That no bytes make a recovery or a walk hang is proved only for what demo/check.stet does: a recovery with the default block size and seed, and then a walk of the whole store. Other options, and walks of a range, are only tested.

The proofs take Stet's own libraries as given, and that memory doesn't run out.

These things are only tested:
- That a build gets just the objects that `source` added, and that `visit` gets just those that a walk finds. The proofs start once `source` has returned, and stop at the one line that calls `visit`.
- That `walk` always does what `walk_blocks` would over the whole store.
- That a build ends, that it succeeds when it should, and which failure it gives otherwise.
- That a build is refused just when its hashes are uneven by the rule above. Drawn names are compared with a plain count, and drawn parts of a store have to be refused or have short reads.
- That a budget which is too small for the bins and the label is refused before any write or read, and with the bytes that would do.
- That an index really takes no more than `memory_size()`. [That was measured](#what-the-allocator-adds), and only on Linux for x86-64.
- What a walk gives when a block is damaged, and which block it names. That it reads no further than its last object needs, makes one read for each MiB, and doesn't retry one. Drawn stores, ranges and damage are compared with a plain list.
- That a recovery succeeds on a whole store, fails on anything else, and is saved as the same bytes as a build's index. Drawn stores, sizes and junk are tried, and so is each bit of one store.
- That a label changes no byte of the disk, and that a saved index is refused if it's damaged, cut short or added to.
- That [earlier versions' stores and indexes](#stores-and-indexes-from-earlier-versions) still open.
- The memory that a walk or a recovery holds. test/walk.stet runs both on 2 GB, under a limit of 32 MB.
- The bits a block and the blocks a lookup that this page gives.
- That the checksums catch damage, and blocks from another place or another store. They have 32 bits and no secret, so one bad block in 4 billion passes, and so can a forged one. A block that's misplaced by a multiple of 2^32 blocks always passes, which takes a store of over 16 TiB at the default size.
- That a source which changes between passes is noticed. That rests on 64-bit digests with no secret, so a crafted change can pass. Nor is a value checked again after the pass that writes it.
- A built index's `object_count`, the simulated disk, and that the bytes are the same for any order and any number of passes. Tests compare them with a plain builder's.

Apart from counts that go up by one, every index and sum in the package is proved safe, or has an explicit panic. A build checks at run time that its objects take at most 2^56 bytes. A program that imports the package proves some of its claims again in its first release, which has taken 10 to 70 s.

## What the allocator adds
An index keeps its bins in one list of bytes, and its label in another unless that's empty. The budget is charged for the most that Stet's allocator takes for each list, which is 256 bytes and then this:

| The list's size is up to | It's rounded up to | And then this is added |
|-|-|-|
| 2 KiB | a power of two | nothing |
| 64 KiB | a multiple of 4 KiB | a quarter |
| 1 MiB | one of four steps to each doubling | an eighth, or 16 KiB if that's more |
| 4 MiB | one of four steps to each doubling | 128 KiB |
| 16 MiB | a multiple of 2 MiB | 128 KiB |
| 32 MiB | a multiple of 4 MiB | 128 KiB |
| anything larger | a multiple of 2 MiB | 128 KiB |

So a budget buys bins in steps, which can more than double the cost of a few KB of bins. From 64 KiB they add at most 54%, and from 32 MiB at most 2.3 MB. A label of 16 bytes is charged 272, one of 1,000 is charged 1,280, and one of 5,000 is charged 10,496.

The allocator promises none of this, so it was measured. slow/memory.sh measures how much a program grows for each further index that it keeps, once freed memory has gone back. It tries loaded indexes and copies, with budgets up to 20 MB and labels up to 80 MB, in fresh memory, after freed buffers and with `cores.use_huge_pages()`. It tries built and recovered ones at three budgets. That was on Linux for x86-64, with pages of 4 KiB and huge pages only on request. Other systems and processors, and JavaScript, weren't measured.

## Stores and indexes from earlier versions
You can read every object of a sound store with the index that any earlier version saved for it. These are the differences that you may meet.

**An old index may need a larger budget,** since earlier versions charged less for the allocator. `from_bytes` then refuses it with the bytes `needed`. Give it at least that many, and save it again:

```stet
import local/oneread { BudgetTooSmall, Index }

fn load(saved: [u8]) -> Index {
  Index.from_bytes(saved) catch BudgetTooSmall(refusal) {
    Index.from_bytes(saved, memory_budget: refusal.needed)
  }
}
```

**A store from before the checksums covered values can't be recovered,** though its saved index can look names up and walk it. It also accepts blocks from another store with the same names and sizes. To mend both, build it again.

**A store with uneven hashes may have been built before those were refused.** It still loads, walks and recovers, and is slow until it's built again with another seed.

**An index from before there were labels loads with an empty one,** and an index with an empty label is still saved as it was then. Those versions refuse an index that has a label, as damaged.

It's only tested that earlier versions wrote today's formats. Two stores from before the checksums covered values are read in full, and today's disks and unlabeled indexes are compared with bytes that earlier versions wrote.

## Working on the package
To check a change, run `stet prove --thorough` and then `stet test --thorough --scripts`. Run slow/memory.sh too after a change to an index's fields or to allocator.stet, and with each new version of Stet. NOTES.md has the rules that must always hold.

The formats are described at the tops of record.stet, blocks.stet and saving.stet. proved.stet has the claims that span several calls, such as a build and then a lookup. model.stet and device_calls.stet have the words that the claims use, and proofs/ has the lemmas.

Each .tests file is named for its subject, and oneread.tests covers builds and lookups. The unit tests share helpers.tests, and the scripts in test/ share test/support.stet.
