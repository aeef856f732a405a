# Notes

## Open questions about the spec
None.

## Rules that must always hold
These hold for any index, whether it was built, loaded or recovered.

1. A lookup costs me at most one contiguous read, however many blocks the object spans.
2. Every object that I stored comes back, byte for byte. With a sound store and enough budget, that's so even if an earlier version saved the index.
3. A name that I didn't store never gets me another object, even if their hashes collide.
4. No index, and no copy of one, takes more memory than its budget, whatever my program did before. That includes its label.
5. No disk space goes to padding: apart from each block's 8-byte header, each object starts where the one before it ends.
6. A walk that runs to its end gives me each object of its range exactly once, byte for byte, and no walk hands me one that I didn't store.
7. A label comes back byte for byte, and never changes a byte of the disk, or the answer to a lookup on a sound disk.

## Other rules
- The least budget is the one that holds the label and one bin for each block.
- The working memory of a build, a lookup, a walk or a recovery is outside the budget. A walk holds at most 32 MB, besides a few copies of a block and of the largest object, and so does a recovery, besides its index.
- A failed read is never retried.
- Two objects with the same name fail the build, even if their values are equal.
- A build in several passes fails if it would write other values than the first pass gave, and any build fails if the source swaps its builder for one with another pass or seed.
- A build fails if it would write to a device that isn't empty. Unless its budget was refused, a failed build may leave bytes on the device, which should be discarded.
- A build that has any other failure gives that one, and not the refusal of uneven hashes.
- The bytes on the disk depend only on the objects, the block size and the seed, and their format has one version.
- The last block isn't padded, so the last write, and a read of that block, may be short.
- A lookup reads its whole bin, so any name that shares a bin with a huge object pays for reading it.
- A budget that I give to a load may be larger or smaller than the saved one, and the index reports it and is saved with it. Damage is reported before any budget is looked at.
- A whole walk makes at most one read for each MiB, plus one. A recovery makes those reads and at most one more.
- A damaged block in a walk's range fails the walk, even if none of the range's objects has a byte there.
- To a recovery, a size of 0 is the empty store, and bytes after the size are ignored. A size that no store with that block size could have is refused as damaged, before the budget is looked at.
- A recovery misses damage with a chance of 1 in 2^32, and doesn't say where it found any. Junk never makes it take memory out of proportion to the size that I gave.
