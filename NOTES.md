# Notes

## Open questions about the spec
- **What does the memory budget cover?** It's taken to be the bytes that a finished index keeps. The builder's working memory and the buffer of a lookup are outside it.
- **What if the budget is tiny?** The builder refuses a budget that can't hold one bin for each block, and says how many bytes would do. Fewer bins would save about one bit a block at most, while each lookup grew toward a read of the whole disk.
- **What if two objects have the same name?** The build fails, even if their values are equal. Keeping one could lose the other's bytes.

## Rules that must always hold
1. A lookup costs me at most one contiguous read, however many blocks the object spans.
2. Every object that I stored comes back, byte for byte.
3. A name that I didn't store never gets me another object, even if their hashes collide.
4. The index never takes more memory than the budget that I gave.
5. No disk space goes to padding: each object starts where the one before it ends.
