// Knows which files export a name, so that a lookup needn't ask each file that it could reach. It
// goes by hashes alone, so a file that it gives still has to be asked for the name itself.

import ./outline { Outline }
import ./paths { FileId }
import ./slots { Slots, max_value }

pub type Candidates = nobody | one(FileId) | rivals

// A file is listed once for each of its exports that has the hash.
pub data Rivals { files: List<FileId>, changed_at: Int }

// The table has this in place of a file if there's more than one export with the hash.
const has_rivals = max_value

pub type Exporters { table: Slots = Slots(), rivals: Map<u32, Rivals> = Map(), revision: Int = 0 }

pub fn Exporters.new() -> Exporters { Exporters {} }

pub inline fn Exporters.prefetch(self, hash: u32) { @table.prefetch(hash) }

pub inline fn Exporters.candidates(self, hash: u32) -> Candidates {
  at = @table.find(hash, _ => true) else return :nobody
  if @table.value(at) == has_rivals { :rivals } else { :one(FileId(@table.value(at))) }
}

pub fn Exporters.rivals_for(self, hash: u32) -> read Rivals { @rivals[hash] }

pub fn Exporters.each_candidate(self, hash: u32, visit: fn(FileId)) {
  match @candidates(hash) {
    :nobody => {}
    :one(file) => visit(file)
    :rivals => for file in @rivals[hash].files { visit(file) }
  }
}

// Most keystrokes change no export, and the rest change one. So this passes over the exports that
// are the same at each end of the two lists.
pub fn Exporters.update(edit self, file: FileId, before: Outline, after: Outline) {
  var start: u32 = 0, before_end = before.export_count, after_end = after.export_count
  while start < min(before_end, after_end) and is_same(before, start, after, start) { start += 1 }
  while start < min(before_end, after_end)
      and is_same(before, before_end - 1, after, after_end - 1) {
    before_end -= 1
    after_end -= 1
  }

  for at in start..before_end { @prefetch(before.export_hash(at)) }
  for at in start..before_end { @remove(file, before.export_hash(at)) }
  @table.reserve(after_end - start)
  for at in start..after_end { @add(file, after.export_hash(at)) }
}

// Equal hashes aren't enough, since `changed_at` has to move whenever a name does.
inline fn is_same(a: Outline, in_a: u32, b: Outline, in_b: u32) -> Bool {
  a.export_hash(in_a) == b.export_hash(in_b) and a.export_name(in_a) == b.export_name(in_b)
}

inline fn Exporters.add(edit self, file: FileId, hash: u32) {
  if @table.find_or_insert(hash, u32(file)) is some(at) { @add_rival(file, hash, at) }
}

fn Exporters.add_rival(edit self, file: FileId, hash: u32, at: Size) {
  if @table.value(at) != has_rivals {
    @rivals[hash] = Rivals { files: [FileId(@table.value(at))], changed_at: 0 }
    @table.set_value(at, has_rivals)
  }

  @revision += 1
  edit rivals = @rivals[hash]
  rivals.files.push(file)
  rivals.changed_at = @revision
}

fn Exporters.remove(edit self, file: FileId, hash: u32) {
  at = @table.find(hash, _ => true) else panic("every export was added")
  if @table.value(at) != has_rivals {
    @table.remove(at)
    return
  }

  @revision += 1
  edit rivals = @rivals[hash]
  rivals.files.swap_remove(rivals.files.find(file) else panic("every export was added"))
  rivals.changed_at = @revision
  if rivals.files is [only] {
    @table.set_value(at, u32(only))
    @rivals.swap_remove(hash)
  }
}
