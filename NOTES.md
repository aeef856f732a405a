# Notes

## Open questions about the spec
- **What does the memory budget cover?** It's taken to be the memory that a finished index keeps, with what the allocator adds. The builder's working memory and the buffer of a lookup are outside it.
- **What if the budget is tiny?** The builder refuses a budget that can't hold one bin for each block, and says how many bytes would do. Fewer bins would save about one bit a block at most, while each lookup grew toward a read of the whole disk.
- **What if two objects have the same name?** The build fails, even if their values are equal. Keeping one could lose the other's bytes.
- **Is the disk only ever simulated?** The simulated disk sits behind a port, so that a real one can take its place. For that case blocks have checksums and an index can be saved, though the spec asks for neither.
- **Will a store have more than 2^32 blocks?** That's 16 TiB at the default size, and 2 TiB with blocks of 512 bytes. A checksum covers only the low 32 bits of its block's number, so if a device's addresses wrapped there, stored names would be reported absent. Covering the rest would change the format of those stores.
- **Can a saved index come from a stranger?** It's taken not to. `get` makes room for a whole range before it reads, so a forged index of 76 bytes can make it ask for 240 GiB, which ends the program. To refuse that, `from_bytes` would have to be told the device's size.
- **Should stores from before the checksums covered values be refused?** They open, and nothing in a saved index tells them from newer ones. A new version number in the format would, and could come with the change for 2^32 blocks.

## Rules that must always hold
1. A lookup costs me at most one contiguous read, however many blocks the object spans.
2. Every object that I stored comes back, byte for byte.
3. A name that I didn't store never gets me another object, even if their hashes collide.
4. The index never takes more memory than the budget that I gave.
5. No disk space goes to padding: apart from each block's 8-byte header, each object starts where the one before it ends.

## Other rules
- A large budget may not all be spent, since the builder stops at one bin for each byte of the disk.
- The budget is charged for what the allocator takes, so it buys bins in steps: powers of two up to 4 KiB, then whole pages, and from 4 MiB whole huge pages of 2 MiB. From 4 KiB, up to 16 KiB more goes to the allocator, and from 4 MiB, 128 KiB.
- A saved index from a version that charged less still loads. Its `memory_budget` is then raised to its `memory_size()`, and it has to be built again to fit the first budget.
- A budget that's too small is refused before anything is written. Any other failed build may leave bytes on the device, which should be discarded.
- A build fails if it would write to a device that isn't empty.
- The last block isn't padded, so the last write, and a read of that block, may be short.
- A lookup reads its whole bin, so any name that shares a bin with a huge object pays for reading it.
- A failed read isn't retried, and a damaged block fails the lookup. Neither is reported as an absent name.
- A block from another store is refused, even if the two differ only in their values, but for a chance of 1 in 2^32. A store that was built before the checksums covered values still opens, and has to be built again to gain this.
- A build in several passes fails if it would write other values than the first pass gave, and any build fails if the source swaps its builder for one with another pass or seed.
- The bytes on the disk depend only on the objects, the block size and the seed, and not on their order, the passes or the budget.
