// A static index for objects of any size. It packs them on a device without padding, keeps a few
// bits of memory for each block, and fetches any of them with one contiguous read.

pub module

must only panic explicitly

part builder
part index
part recovery
part saving
part walk
part writer
part proofs/building
part proofs/filling
part proofs/lookup
part proofs/recovery
part proofs/walk

import crc
import ./bins
import ./blocks { BlockOwner, Layout, Packer, Place, Unpacker, keys_of, repeated }
import ./device_calls {
  all_appends_worked, appended, device_holds, has_read_up_to, reads_end_by,
  reads_end_by_or_start_from,
}
import ./disk { Device, DeviceError }
import ./elias_fano { EliasFano, is_rank }
import ./model { Object, cells_of, owner_of, start_of, stream_of, total_size }
import ./partition { Sorted }
import ./record { Batch, Record, batched_objects }
import ./shares { Scope, Share, partition_count }
import ./sorter { Sorter }
import ./spread { Spread }

pub type BlockRange = bins.BlockRange
pub type BlockSize = blocks.BlockSize

pub type BudgetTooSmall = bins.BudgetTooSmall
pub type DamagedBlock = blocks.DamagedBlock
pub type DuplicateName = partition.DuplicateName
pub type UnevenHashes = spread.UnevenHashes
