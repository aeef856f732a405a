# oneread
A static index for objects of any size, as a Stet package. It lays the objects end to end on a disk with no padding, keeps a few bits of memory for each block, and fetches any object with one contiguous read. Two billion small objects on 16 GB of disk need an index of 2.9 MB.

Objects are sorted into bins by a hash of their names, and the index is an Elias-Fano list of the first bin in each block. A lookup hashes the name, reads the blocks that may hold its bin, and compares whole names there. The idea is that of PaCHash, by Kurpicz, Lehmann and Sanders.

## Using it
Add the package to your program with `stet add PATH_TO_THIS_FOLDER local/oneread`.

```stet
import local/oneread { Options }
import local/oneread/disk { Device, SimulatedDisk }

fn main() {
  var disk = SimulatedDisk {}
  with Device = edit disk {
    index = oneread.build(Options { memory_budget: 1024 }, (edit builder) => {
      builder.add("heron", "stands very still")
      builder.add("tern", "flies from pole to pole")
    })

    if index.get("tern") is some(value) { Console.print(value.utf8_lossy()) }
  }

  Console.print("{disk.read_count} read")
}
```

Names and values are any bytes, of any size.

| Call | What it does | How it can fail |
|-|-|-|
| `build(options, source)` | Writes the objects that `source` adds to an empty device, and returns their index. | `BudgetTooSmall`, `DuplicateName`, `SourceChanged`, `DeviceError`, or as `source` does |
| `index.get(name)` | Returns the value, or none. | `DamagedBlock`, `DeviceError` |
| `index.locate(name)` | Returns the range of blocks that `get` would read. | |
| `index.to_bytes()`, `Index.from_bytes(saved)` | Save the index, and load it again. | `DamagedIndex` |
| `object_count`, `memory_size()`, `disk_size()`, `block_count()`, `bin_count()` | Describe an index. | |

| Option | Default | Meaning |
|-|-|-|
| `memory_budget` | | The most bytes that the index may keep. The builder takes the most bins that fit. |
| `block_size` | 4096 | From 9 bytes to 4 GiB, of which 8 are a header. |
| `passes` | 1 | With n passes, `source` is called n times, and the build holds about 1/n of the objects in memory. |
| `seed` | 0 | The seed of the hash, XXH64. It isn't cryptographic, so crafted names can make reads longer, though not wrong. |

A byte for each block, plus 4 KB, is a good budget. The least is about 2.1 bits a block, at which a lookup reads one needless block on average, and each further bit halves that. On the disk, an object takes its name, its value, and two bytes if both are under 128 bytes long.

## Demos
`stet build demo/main.stet -o tmp/demo && tmp/demo` prints:

    100001 objects fill 1365 blocks
    The index has 19287 bins, in 1280 bytes
    caption/42: 37 bytes, after reading 1 block
    film: 100000 bytes, after reading 26 blocks
    caption/100000: absent, after reading 1 block
    The disk was read 3 times

demo/on_file.stet puts a real file behind `Device`, and saves the index for the next run.

## Speed
These were timed on four cores of a virtual Xeon, with the simulated disk. The machine was shared, and its times varied by up to a factor of two.

`stet build bench/paths.stet -o tmp/paths && tmp/paths 20000000 5000000` stores 20 million objects with names like paths in 3.55 GB, with a byte of index for each block. The build takes 3.6 s, the 5 million lookups take 7.9 s, and memory peaks at 3.87 GB. About two thirds of a lookup is the wait for its block to come from memory.

`stet build bench/main.stet -o tmp/bench && tmp/bench 20000000 200 1` gives the second row below, at 6 bits a block. A lookup's time includes copying its blocks and checking their CRCs.

| Objects | Bytes in a value | Disk | Index | Passes | Build | `locate` | Hit | Miss | Blocks a lookup |
|-:|-:|-:|-:|-:|-:|-:|-:|-:|-:|
| 200,000 | 0 to 20,000 | 2.0 GB | 365 KB | 1 | 1.1 s | 0.07 µs | 4.4 µs | 1.3 µs | 2.30 |
| 20 million | 0 to 200 | 2.1 GB | 385 KB | 1 | 1.9 s | 0.05 µs | 1.4 µs | 1.7 µs | 1.09 |
| 2 billion | 0 to 4 | 16.0 GB | 2.9 MB | 8 | 227 s | 0.06 µs | 2.5 µs | 3.6 µs | 1.07 |

A build uses all the cores, apart from calling `source` and the device. It holds a pass's objects and 8 bytes more for each, and frees them as it writes. Under a task's memory limit, allow up to four times that, since spare capacity counts.

## What's proved, and what's only tested
- **One read.** It's proved that `get` reads the device at most once, and never writes to it.
- **The budget.** It's proved that an index's `memory_size()` is within its budget, and that this counts its whole list and at least 256 bytes more. That it also covers the index's fields and the allocator's rounding is only tested, against the runtime's own estimate.
- **The bin count.** It's proved that the chosen count fits the budget and that one more wouldn't, unless there's already a bin for each byte of the disk, and that a budget is refused only if one bin for each block wouldn't fit. That the list is as small as this page says is only tested.
- **Never another object.** It's proved that the search of the bytes that were read returns the first record with exactly the name that was asked for, or none, and that it can't panic or hang. That those bytes begin at a record is only tested.
- **Exact bytes.** It's proved that one record reads back as it was written, and that, given the right ranks from the Elias-Fano list, a lookup's range has every block that may hold its bin and no other. The list, the sort, the packing into blocks, saving an index, and so the whole trip from `add` to `get`, are only tested, against plain lists, a Map, a plain builder and the bytes that the first version wrote.

Each block's checksum is checked on every read. Indexes and sums that the compiler couldn't prove safe are checked at run time.

The formats are described at the tops of record.stet, blocks.stet and saving.stet.
