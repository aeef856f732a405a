// Why the blocks of objects that are in order fit their index, and give it the right first bins.
// A build and a recovery both rely on this.

part of oneread

// The hashes of the objects that have the blocks' first bytes, once these are on the disk.
spec fn Index.first_hashes(self, objects: [Object]) -> List<u64> {
  @layout.first_hashes(cells_of(objects), 0, @seed)
}

proof fn Index.has_room_for_objects(self, earlier: [Object], added: [Object]) {
  spec objects = earlier + added

  require @has_most_bins(), model.hashes_never_fall(objects, @seed)
  require total_size(earlier) + total_size(added) <= @layout.stream_size

  claim @first_hashes(objects)
    == @first_hashes(earlier) + @layout.first_hashes(cells_of(added), total_size(earlier), @seed)
  claim @has_room_for(@first_hashes(objects))

  model.streams_join(earlier, added)
  @layout.hashes_join(cells_of(earlier), cells_of(added), 0, @seed)
  @layout.first_hashes_never_fall(objects, @seed)
}

proof fn Index.is_filled_for(self, store: Store) {
  require @has_bins_of(@first_hashes(store.objects))
  require @layout.is_disk_of(store.disk, store.objects), model.is_in_order(store.objects, @seed)
  claim @is_for(store)

  @layout.has_hash_for_each_block(cells_of(store.objects), @seed)
}
