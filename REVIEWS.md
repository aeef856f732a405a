# Reviews
The five bugs below have been fixed, and the owner has settled the questions. NOTES.md and README.md have the rules.

## 2027-01-09, at da0e27f
One bug was found, in the memory budget. No lookup, walk, load or recovery gave a wrong answer, apart from the gaps below.

### Bug: a copy of an index can take more memory than its budget
**Input.** Build the names "0" to "999999", each with 14,000 times x, in the default blocks and with a budget of 3,900,000. That's a store of 14 GB, with about the byte a block that README.md advises. Save the index, and then:

```stet
index = Index.from_bytes(saved)
all.push(index)  // A List<Index>. This copies, since the next line still uses `index`.
Console.print("{index.memory_size()}")
```

**The right answer.** Each of the two takes at most 3,900,000 bytes. SPEC.md says that "the index never exceeds its memory budget", and NOTES.md's rule 4 that no index does. Stet makes such a copy without being asked.

**What it did.** The loaded index took 3,891,200 bytes. The one in the list took **4,259,840**, and its `memory_size()` said 3,899,648. That was measured as bench/memory.stet does, on Linux with huge pages on request, and 100 copies of a like index took as much each.

The copy took the same 4,259,840 at the six other budgets tried from 3,780,000 to 4,250,000, which is up to 13% too much. A label does it too: with one of 3,800,000 bytes, `memory_size()` is 3,818,000, and a copy takes 4,260,126. Of 308 label sizes from 1 byte to 40 MB, only those from 3.8 to 4.2 MB did this.

### For the owner to decide
These follow the rules as they're written, but could hurt a user.
1. **Should a label count against the budget?** The ticket says "any length", and this is NOTES.md's open question. With the ticket's budget of 4096, a label of 2,049 bytes is refused, as needing 5,648. A label can also cost most of the bins. With the names "0" to "19999", values of 200 bytes and a budget of 1280, "birds, survey 12" cuts them from 57,919 to 3,619.
2. **On a damaged disk, a label can turn an answer into a failure.** With a byte of block 100 changed in that store, 21 names fail without the label and 27 with it. No value was wrong, but the ticket says that a label never changes the answer to a lookup.
3. **Walking past a long stretch of damage is slow.** Walking on from the next block, as README.md says to, reads a MiB for each damaged block. With 256 MiB zeroed in a store of 440 MB, that read 69 GB in blocks of 4096 bytes, and 550 GB in blocks of 512. The second took 35 s on the simulated disk, where a walk of the sound store takes about 0.1 s.
4. **A failed read hides up to a MiB of sound objects from a walk, and the failure names no block to walk on from.** With the last byte cut from a store of 828,514 bytes, a walk gave none of its 4,000 objects, while `get` found 3,994.

Two more gaps are as README.md says, and the owner has already accepted them. A forged index of 204 bytes made `get` run out of memory. An index from before the checksums covered values gave another store's value with no warning, where the two had the same names and sizes.

### What was tried
All of it was through programs that import the package.
- 30,000 drawn stores against a plain map, with blocks from 9 bytes to 4 GiB, sizes at each edge of the format, 1 to 4 passes, the least and the largest budgets, and labels that are themselves saved indexes. Each was saved, loaded, walked and recovered, and then damaged and cut short.
- A value of 4.3 GB on a real file, in blocks of 4096 bytes and of 4 GiB. A label of 4.3 GB. A million names with the same hash.
- Stores inside a store, builds inside a source, a build from its own device, and 200 tasks that look up and recover at once. Two such callers were released, and README.md's three examples run.
- Times with the block size, the budget and the passes changed, a build under the memory limit that README.md advises, and slow/memory.sh.
- Unlabeled indexes at five budgets, which are saved as the same bytes as by the version before labels.
- The demos, with files that were cut short, doubled, replaced or missing.

## 2027-01-09, a second review, at b5fe8f1
This one looked where the first didn't, and found four bugs. None gave a wrong value. The code hasn't changed since the first, so its bug is still open too.

### Bug 1: a sound store from an early version can be neither loaded nor recovered
**Input.** With the package at ab05562 or 7525381, from before the checksums covered values, build the names "0" to "999999", each with 200 times x, in the default blocks and with a budget of 55,000. That's about the budget that README.md advises. Keep the 209,297,682 bytes of the disk and the saved index, and open them with today's package.

**The right answer.** Every object comes back. NOTES.md says that such a store "still opens", and README.md that it "can be walked with its saved index". The package at 34a4334 finds all million.

**What it did.** `from_bytes` failed with "the index needs 66816 bytes, but its memory budget is 55000". `recover`, which README.md advises for that failure, gave `DamagedStore`, even with a budget of 1 GiB. So no call can read an object, or walk the store to build it again. Budgets of 4352 and 14,000 did the same with smaller stores, and one far above what the index could spend loaded.

The ticket for walking asked for that refusal "since I can recover it instead", and also said that these stores needn't be recoverable. The two rules meet here. The data is intact: with the saved index's budget changed by hand and its CRC made right, all of it was read.

### Bug 2: an index exceeds its budget in a program that has freed other memory
**Input.** Build the names "0" to "4999999", each with 200 times x, in the default blocks and with a budget of 285,000, and save the index. Then load it in a program that does other work:

```stet
for _ in 0..2000 {
  buffer = List.filled(500_000, u8(1))  // Any buffer that's used and dropped.
  sum += buffer.count(byte => byte == 1)
  all.push(Index.from_bytes(saved))  // This makes no copy.
}
```

**The right answer.** Each index takes at most 285,000 bytes, "with what the allocator adds" (NOTES.md, rule 4 and the first of the other rules). Its `memory_size()` is 282,880.

**What it did.** Each took **330,006** bytes, or 16% too much. With no buffer, each took 271,360, and the buffer with no index took nothing. That's the growth in anonymous memory for each further index, after 12 s of idling so that freed memory had gone back, on Linux with huge pages on request.

A build's own freed memory does it too. With the same budget and 600,000 such objects in blocks of 512, each built index that was kept took 308,000 bytes. Loads exceeded budgets of 155,000, 300,000, 1,080,000 and 2,130,000 as well, by up to 9%, depending on the buffer's size. Budgets of 90,000 and 560,000 held. slow/memory.sh can't see this, since it only loads into fresh memory.

### Bug 3: a store that's built from part of another has long reads, and its passes save no memory
**Input.** Build the names "0" to "19999999", each with 100 times x, in the default blocks. Then split that store: build a new one whose source is `walk_blocks` of the first 1/k of its blocks, as demo/copy.stet does with all of them. Leave both seeds at their default.

**The right answer.** README.md says that a lookup reads one needless block at the least budget, and that with n passes a build holds about 1/n of the objects. It warns only of crafted names. The last column has what the same objects gave with seed 1.

| k | Options | Measured | What it did | With seed 1 |
|-:|-|-|-:|-:|
| 72 | budget 2304, the least | blocks a lookup | **68.5** | 1.97 |
| 256 | budget 1280 | blocks a lookup | **75.7** | 1.32 |
| 64 | budget 12,500, as advised | blocks a lookup | 2.26 | 1.05 |
| 8 | 8 passes, for 274 MB of objects | peak memory, on a file | **429 MB** | 101 MB |

The needless blocks grow in step with k. Every answer was right and took one read, and nothing warned of the cost.

### Bug 4: a recovery with a size far beyond the device's end can end the program
**Input.** Build the names "0" to "5999", each with 200 times x, which takes 1,243,322 bytes. Call `recover(Options { memory_budget: 1 << 56 }, 1 << 56)`. A user could get there with a wrong size, and a budget that's meant as no limit.

**The right answer.** A `DeviceError`. NOTES.md says that "a size beyond the device's end is a failed read", and recovery.tests expects that of these very arguments, on a store of 248 bytes.

**What it did.** "The program ran out of memory", with exit code 102. So did a size of 2^46, and a size of 2^48 with a budget of 2^40. A store of under a MiB gave the `DeviceError`, as did a size of 2^45, and a budget of 1 GiB was refused as too small.

### What else was tried
All of it was through programs that import the package, and nothing more was found.
- Stores and indexes written by the package at 8e5a639 and 34a4334. Each could be loaded or recovered.
- Ten million objects added in the disk's order, in reverse, and rising then falling, which gave the same bytes and took no longer. Ten million with one name. One core against four.
- Deadlines that pass before and during a lookup, a walk, a recovery and a build on a slow device. None passed off part of its work as the whole.
- A device that says it's done after filling half of a read, which was refused as damage.
- Four builds on four cores racing for one device, 200 times. Just one won each time, and its store was whole.
- Builds that were stopped by a limit on memory or CPU time, and then another in the same program.
- The memory of recovered indexes, at 16 budgets from 400 bytes to 6.5 MB, in a program that did little else. They kept to their budgets, but for one of two readings at 2304, which was 2,547 and was taken as the heap passed 32 MB and began to grow by huge pages.

Other processors and systems, and builds for JavaScript, weren't tried.
