# Reviews

## 2027-01-09, at da0e27f
One bug was found, in the memory budget. No lookup, walk, load or recovery gave a wrong answer, apart from the gaps below.

### Bug: a copy of an index can take more memory than its budget
**Input.** Build the names "0" to "999999", each with 14,000 times x, in the default blocks and with a budget of 3,900,000. That's a store of 14 GB, with about the byte a block that README.md advises. Save the index, and then:

```stet
index = Index.from_bytes(saved)
all.push(index)  // A List<Index>. This copies, since the next line still uses `index`.
Console.print("{index.memory_size()}")
```

**The right answer.** Each of the two takes at most 3,900,000 bytes. SPEC.md says that "the index never exceeds its memory budget", and NOTES.md's rule 4 that no index does. Stet makes such a copy without being asked.

**What it did.** The loaded index took 3,891,200 bytes. The one in the list took **4,259,840**, and its `memory_size()` said 3,899,648. That was measured as bench/memory.stet does, on Linux with huge pages on request, and 100 copies of a like index took as much each.

The copy took the same 4,259,840 at the six other budgets tried from 3,780,000 to 4,250,000, which is up to 13% too much. A label does it too: with one of 3,800,000 bytes, `memory_size()` is 3,818,000, and a copy takes 4,260,126. Of 308 label sizes from 1 byte to 40 MB, only those from 3.8 to 4.2 MB did this.

### For the owner to decide
These follow the rules as they're written, but could hurt a user.
1. **Should a label count against the budget?** The ticket says "any length", and this is NOTES.md's open question. With the ticket's budget of 4096, a label of 2,049 bytes is refused, as needing 5,648. A label can also cost most of the bins. With the names "0" to "19999", values of 200 bytes and a budget of 1280, "birds, survey 12" cuts them from 57,919 to 3,619.
2. **On a damaged disk, a label can turn an answer into a failure.** With a byte of block 100 changed in that store, 21 names fail without the label and 27 with it. No value was wrong, but the ticket says that a label never changes the answer to a lookup.
3. **Walking past a long stretch of damage is slow.** Walking on from the next block, as README.md says to, reads a MiB for each damaged block. With 256 MiB zeroed in a store of 440 MB, that read 69 GB in blocks of 4096 bytes, and 550 GB in blocks of 512. The second took 35 s on the simulated disk, where a walk of the sound store takes about 0.1 s.
4. **A failed read hides up to a MiB of sound objects from a walk, and the failure names no block to walk on from.** With the last byte cut from a store of 828,514 bytes, a walk gave none of its 4,000 objects, while `get` found 3,994.

Two more gaps are as README.md says, and the owner has already accepted them. A forged index of 204 bytes made `get` run out of memory. An index from before the checksums covered values gave another store's value with no warning, where the two had the same names and sizes.

### What was tried
All of it was through programs that import the package.
- 30,000 drawn stores against a plain map, with blocks from 9 bytes to 4 GiB, sizes at each edge of the format, 1 to 4 passes, the least and the largest budgets, and labels that are themselves saved indexes. Each was saved, loaded, walked and recovered, and then damaged and cut short.
- A value of 4.3 GB on a real file, in blocks of 4096 bytes and of 4 GiB. A label of 4.3 GB. A million names with the same hash.
- Stores inside a store, builds inside a source, a build from its own device, and 200 tasks that look up and recover at once. Two such callers were released, and README.md's three examples run.
- Times with the block size, the budget and the passes changed, a build under the memory limit that README.md advises, and slow/memory.sh.
- Unlabeled indexes at five budgets, which are saved as the same bytes as by the version before labels.
- The demos, with files that were cut short, doubled, replaced or missing.
