# Notes

## Open questions about the spec
None.

## Rules that must always hold
1. A lookup costs me at most one contiguous read, however many blocks the object spans.
2. Every object that I stored comes back, byte for byte.
3. A name that I didn't store never gets me another object, even if their hashes collide.
4. No index, whether built, loaded or recovered, and no copy of one, takes more memory than its budget, whatever my program did before. That includes its label.
5. No disk space goes to padding: apart from each block's 8-byte header, each object starts where the one before it ends.
6. A walk that runs to its end gives me each object of its range exactly once, byte for byte, and no walk hands me one that I didn't store.
7. A recovered index finds every stored object in one read.
8. A label comes back byte for byte, whether the index was built, loaded or recovered.
9. A label never changes a byte of the disk, or the answer to a lookup on a sound disk.
10. With a sound store, its saved index from any earlier version and enough budget, I can read every object.

## Other rules
- The budget covers the memory that a finished index keeps, with what the allocator adds. The working memory of a build, a lookup, a walk or a recovery is outside it.
- A budget that can't hold the label and one bin for each block is refused, with the bytes that would do.
- Two objects with the same name fail the build, even if their values are equal.
- A build that has any other failure gives that one, and not the refusal of uneven hashes. Only a build is refused for those, and never a load, a walk or a recovery.
- The disk sits behind a port, so that a real one can take the simulated one's place.
- A large budget may not all be spent, since the builder stops at one bin for each byte of the disk.
- The budget is charged for what the allocator takes, so it buys bins in steps: powers of two up to 4 KiB, whole pages up to 64 KiB, and four steps to each doubling up to 4 MiB. Steps are then 2 MiB, but 4 MiB between 16 and 32 MiB. From 4 KiB, more goes to the allocator: a quarter up to 64 KiB, then 16 KiB, an eighth from 128 KiB, and 128 KiB from 1 MiB.
- A saved index that needs more than its budget is refused as a budget that's too small, with the bytes needed, however far short the budget is. Saved indexes are otherwise trusted.
- A budget that I give to a load replaces the saved one, whether it's larger or smaller, and the index reports it and is saved with it. It buys no more bins. Damage is reported before any budget is looked at.
- A budget that's too small is refused before a build writes anything, or a recovery reads anything. Any other failed build may leave bytes on the device, which should be discarded.
- A build fails if it would write to a device that isn't empty.
- The last block isn't padded, so the last write, and a read of that block, may be short.
- A lookup reads its whole bin, so any name that shares a bin with a huge object pays for reading it.
- A failed read isn't retried, and a damaged block fails the lookup. Neither is reported as an absent name.
- A block from another store is refused, even if the two differ only in their values, but for a chance of 1 in 2^32. A store that was built before the checksums covered values still opens, and has to be built again to gain this, or to be recoverable.
- A build in several passes fails if it would write other values than the first pass gave, and any build fails if the source swaps its builder for one with another pass or seed.
- The bytes on the disk depend only on the objects, the block size and the seed, and not on their order, the passes or the budget.
- The disk's format has one version, and a checksum covers only the low 32 bits of its block's number.

## Rules of labels
- A label is any bytes, and is empty unless I give one. The index tells it to me without using the device. It isn't an object, so lookups, walks and the count of objects take no notice of it.
- The budget pays for the label first, and the rest buys bins. So under a tight budget, a label can make a lookup's one read longer, and on a damaged disk it can change which lookups fail.
- An empty label costs nothing. Any other is charged as a list of bins of its size would be: in the allocator's steps, and 256 bytes more.
- A label is saved with its index. Damage to it, or a saved index that's cut short or has bytes added, is refused as damaged, whatever the label holds.
- An index with an empty label is saved as it was before there were labels, and one from then loads with an empty label. Earlier versions refuse an index with a label as damaged.
- A recovered index has the label in the recovery's options, since the disk has none.

## Rules of walking
- A walk gives the objects in the disk's order. A range is cut to the store's end, and has the objects whose sizes begin in its blocks. Each comes whole, even if it ends after the range.
- It never writes. It reads forward, no byte twice, and only the range's blocks and those that finish its last object. A whole walk makes at most one read for each MiB, plus one.
- It holds at most 32 MB, besides a few copies of a block and of the largest object.
- My code can stop it, fail, look names up, or add the objects to a build on another device.
- At a damaged block, it hands over the range's objects that end before that block, and then fails with the block's number. That holds even if none of the range's objects has a byte there. Walking on from the next block loses only the objects with a byte in the damaged one.
- A failed read fails the walk, and isn't retried. None of the objects that end in that read are handed over.

## Rules of recovering
- A recovered index is saved as the same bytes as the one that a build with that budget and label would give.
- A recovery keeps to a whole walk's limits on reads and memory, apart from the index itself and one more read. That's of the last block, if the first read doesn't reach it, so that a wrong size fails before any memory is spent on an index.
- It fails unless the bytes are one whole store with that block size and seed, but for a chance of 1 in 2^32, and doesn't say where. A size of 0 is the empty store.
- A size that no store with that block size could have is refused before the budget is looked at. A size beyond the device's end is a failed read, and bytes after the size are ignored.
- Junk never makes it panic, hang, or take memory out of proportion to the size that I gave.
