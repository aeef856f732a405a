// Writes sorted objects to the device, and tells their index the first bin of each block.

part of oneread

// About how many bytes of records are packed and written at a time.
const write_size = 8 << 20

type Writer { index: Index, packer: Packer, spread: Spread }
  claim @packer.layout == @index.layout
  claim @index.has_most_bins()
  claim @index.has_bins_of(@index.first_hashes(@packer.objects))
  claim every method {
    @index.setup() == (old @index).setup()
      and if succeeds {
        @packer.output == old @packer.output + appended() and all_appends_worked()
      }
  }

// Adds a share's objects, after those of all the earlier shares.
fn Writer.write_share(edit self, take sorter: Sorter)
    fails DuplicateName | SourceChanged | DeviceError {
  spec seed = old sorter.seed
  spec share = old sorter.share

  proved require seed == @index.seed
  proved require are_below(@packer.objects, seed, share.count, share.number * partition_count)
  claim if succeeds {
    has_gained(old @packer.objects, @packer.objects, sorter.added, seed, share, partition_count)
  }

  // Each write goes where the last one ended.
  claim before Device.append(offset, _) { offset == (old @packer.output).size + appended().size }

  spec added = sorter.added

  // The loop starts with no partition written.
  proof nothing_is_gained(@packer.objects, added, seed, share)
  sorted_share = sorter.share
  all_sorted = sorter.finish()

  // Each partition is freed once it has been written.
  for number, sorted in take all_sorted {
    invariant @packer.output == old @packer.output + appended() and all_appends_worked()

    // The objects of the share's partitions before this one have been packed, in order.
    invariant has_gained(old @packer.objects, @packer.objects, added, seed, share, number)

    proof next_partition_is_gained(
      old @packer.objects,
      @packer.objects,
      sorted.objects(),
      added,
      Scope { seed, share, number },
    )
    @write_partition(sorted)
    if not sorted.records.is_empty() { @spread.add(sorted_share, number) }
  }
}

fn Writer.write_partition(edit self, sorted: Sorted) fails SourceChanged | DeviceError {
  proved require model.hashes_never_fall(@packer.objects + sorted.objects(), @index.seed)
  claim if succeeds { @packer.objects == old @packer.objects + sorted.objects() }
  claim before Device.append(offset, _) { offset == (old @packer.output).size + appended().size }

  batches = sorted.batches()
  per_write = max(batches.size / (1 + sorted.records.size / write_size), 16)
  var first = 0
  while first < batches.size {
    invariant @packer.output == old @packer.output + appended() and all_appends_worked()
    invariant @packer.objects == old @packer.objects + batched_objects(batches[..first])
    decreases batches.size - first

    end = min(first + per_write, batches.size)
    proof batches_join(batches, first, end)
    proof batches_join(batches, end, batches.size)
    @write_batches(batches[first..end])
    first = end
  }
}

fn Writer.write_batches(edit self, batches: [Batch]) fails SourceChanged | DeviceError {
  spec batched = batched_objects(batches)

  proved require record.are_whole(batches)
  proved require model.hashes_never_fall(@packer.objects + batched, @index.seed)
  claim if succeeds { @packer.objects == old @packer.objects + batched }
  claim before Device.append(offset, _) { offset == (old @packer.output).size + appended().size }

  // A later pass can be crafted to have the first one's census, and yet more bytes in its share.
  if not @packer.has_room_for(batches) { fail SourceChanged {} }

  spec earlier = @packer.objects
  owners = @packer.pack(batches, @index.seed)
  proof @index.has_room_for_objects(earlier, batched)
  @index.add_blocks(owners, proof_only(@index.first_hashes(earlier)))
  (offset, packed) = @packer.completed()
  if not packed.is_empty() { disk.append(offset, packed) }
}
