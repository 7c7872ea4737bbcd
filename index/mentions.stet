// Finds the files that may get a name from another file. Each has a Bloom filter, which costs far
// less to keep current than a list of files for each name. It gives a few files that don't have the
// name, and never misses one that does.

import masks { bitmask_x32, clear_first_set_bit }
import ./paths { FileId }

const lane_count = 16

// A name sets four bits, all in one lane.
pub type Filter { lanes: [u64; lane_count] = [0; lane_count] }

pub fn Filter.new() -> Filter { Filter {} }

pub inline fn Filter.add(edit self, hash: u32) { @lanes[hash % lane_count] |= bits_of(hash) }

inline fn bits_of(hash: u32) -> u64 {
  var bits: u64 = 0
  for k in 0..4 { bits |= u64(1) << ((hash >> (4 + 6 * k)) % 64) }
  bits
}

// Each lane has a list of its own, indexed by file, so a search reads just one of them.
pub type Mentions { lanes: List<List<u64>> = List.filled(lane_count, List<u64>()) }

pub fn Mentions.new() -> Mentions { Mentions {} }

pub fn Mentions.set(edit self, file: FileId, filter: Filter) {
  for k, edit lane in @lanes {
    if lane.size <= u32(file) { lane.grow_to((Int(u32(file)) + 1).round_up(32), 0) }
    lane[u32(file)] = filter.lanes[k]
  }
}

// Returns the files in the order of their numbers.
pub simd fn Mentions.files(self, hash: u32) -> List<FileId> {
  (lane, bits) = (@lanes[hash % lane_count][..], bits_of(hash))
  var files = List<FileId>()
  for first in 0..lane.size by 32 {
    words = lane[first..][..32]
    var hits = u64(bitmask_x32(k => words[k] & bits == bits))
    while hits != 0 {
      files.push(FileId(u32(first + hits.trailing_zeros())))
      hits = clear_first_set_bit(hits)
    }
  }

  files
}
