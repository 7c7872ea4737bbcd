// Finds the files that may get a name from another file. Each has a Bloom filter, which costs far
// less to keep current than a list of files for each name. It gives a few files that don't have the
// name, and never misses one that does.

import masks { bitmask_x32, clear_first_set_bit, first_set_bit }
import ./paths { FileId }

const lane_count = 16

// A name sets four bits, all in one lane.
pub type Filter { lanes: [u64; lane_count] = [0; lane_count] }

pub fn Filter.new() -> Filter { Filter {} }

pub spec fn Filter.has(self, hash: u32) -> Bool {
  opaque

  has_bits_of(@lanes[hash % lane_count], hash)
}

spec fn has_bits_of(word: u64, hash: u32) -> Bool { word & bits_of(hash) == bits_of(hash) }

pub inline fn Filter.add(edit self, hash: u32) {
  claim @has(hash) and every other: u32 {
    if (old self).has(other) { @has(other) }
  }

  @lanes[hash % lane_count] |= bits_of(hash)
}

inline fn bits_of(hash: u32) -> u64 {
  var bits: u64 = 0
  for k in 0..4 { bits |= u64(1) << ((hash >> (4 + 6 * k)) % 64) }
  bits
}

// Each lane has a list of its own, indexed by file, so a search reads just one of them.
pub type Mentions { lanes: List<List<u64>> = List.filled(lane_count, List<u64>()) }
  claim @lanes.size == lane_count

pub fn Mentions.new() -> Mentions { Mentions {} }

// Whether the file's filter has the hash.
pub spec fn Mentions.has(self, file: FileId, hash: u32) -> Bool {
  opaque

  @lanes[hash % lane_count].get(u32(file)) is some(word) and has_bits_of(word, hash)
}

pub fn Mentions.set(edit self, file: FileId, filter: Filter) {
  claim every hash: u32 {
    if filter.has(hash) { @has(file, hash) }
  }

  claim every other: FileId {
    every hash: u32 {
      if other != file and (old self).has(other, hash) { @has(other, hash) }
    }
  }

  for k, edit lane in @lanes {
    invariant every done in 0..k { @lanes[done].get(u32(file)) == filter.lanes[done] }
    invariant every which, was in old @lanes {
      every at, word in was { at == u32(file) or @lanes[which].get(at) == word }
    }

    if lane.size <= u32(file) { lane.grow_to((Int(u32(file)) + 1).round_up(32), 0) }
    lane[u32(file)] = filter.lanes[k]
  }
}

// Returns the files in the order of their numbers.
pub simd fn Mentions.files(self, hash: u32) -> List<FileId> {
  claim every file: FileId {
    if @has(file, hash) { result.has(file) }
  }

  (lane, bits) = (@lanes[hash % lane_count][..], bits_of(hash))
  var files = List<FileId>()
  for first in 0..lane.size by 32 {
    words = lane[first..][..32]
    var hits = u64(bitmask_x32(k => words[k] & bits == bits))
    spec var done = 0
    while hits != 0 {
      decreases hits
      invariant 0 <= done <= 32 and has_found(files, lane, bits, first + done)
      invariant every k in 0..64 {
        has_bit(hits, k) == (done <= k < 32 and lane[first + k] & bits == bits)
      }

      spec done = first_set_bit(hits) + 1
      files.push(FileId(u32(first + first_set_bit(hits))))
      hits = clear_first_set_bit(hits)
    }
  }

  files
}

spec fn has_found(files: [FileId], lane: [u64], bits: u64, end: Int) -> Bool {
  every file: FileId {
    if u32(file) < min(end, lane.size) and lane[u32(file)] & bits == bits { files.has(file) }
  }
}
