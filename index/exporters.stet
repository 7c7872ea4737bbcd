// Knows which files export a name, so that a lookup needn't ask each file that it could reach. It
// goes by hashes alone, so a file that it gives still has to be asked for the name itself.

import ./outline { Outline }
import ./paths { FileId }
import ./slots { Slots, max_value }
import ./words { Word }

pub type Candidates = nobody | one(FileId) | rivals

// A file is listed once for each of its exports that has the hash.
pub data Rivals { files: List<FileId>, changed_at: Int }

// The table has this in place of a file if there's more than one export with the hash.
const has_rivals = max_value

pub type Exporters {
  table: Slots = Slots(),
  rivals: Map<u32, Rivals> = Map(),
  pub readonly revision: Int = 0,
}
  claim every hash: u32 { has_one_slot(@table, hash) }
  claim every hash: u32 { @rivals.has(hash) == (@table.copies(hash, has_rivals) > 0) }
  claim every _, rivals in @rivals { rivals.files.size > 1 and rivals.changed_at <= @revision }
  claim every _, rivals in @rivals {
    every file in rivals.files { u32(file) < has_rivals }
  }

spec fn has_one_slot(table: Slots, hash: u32) -> Bool {
  every value: u32 {
    table.copies(hash, value) <= 1 and every other: u32 {
      other == value or table.copies(hash, value) == 0 or table.copies(hash, other) == 0
    }
  }
}

// How many times the file is listed under the hash.
pub spec fn Exporters.listings(self, hash: u32, file: FileId) -> Int {
  if @rivals.get(hash) is some(rivals) {
    rivals.files.count_of(file)
  } else {
    @table.copies(hash, u32(file))
  }
}

// When the hash's rivals last changed, if it has any.
pub spec fn Exporters.stamp(self, hash: u32) -> Int? { @rivals.get(hash)?.changed_at }

// Whether the hash has rivals that haven't changed since that revision.
pub spec fn Exporters.is_as_of(self, hash: u32, revision: Int) -> Bool {
  @stamp(hash) is some(changed_at) and changed_at <= revision
}

pub fn Exporters.new() -> Exporters {
  claim every hash: u32 {
    every file: FileId { result.listings(hash, file) == 0 }
  }

  Exporters {}
}

pub inline fn Exporters.prefetch(self, hash: u32) { @table.prefetch(hash) }

pub inline fn Exporters.candidates(self, hash: u32) -> Candidates {
  claim match result {
    :nobody => every file: FileId { @listings(hash, file) == 0 }
    :one(only) => every file: FileId { @listings(hash, file) == Int(file == only) }
    :rivals => @stamp(hash) is not none
  }

  at = @table.find(hash, _ => true) else return :nobody
  if @table.value(at) == has_rivals { :rivals } else { :one(FileId(@table.value(at))) }
}

pub fn Exporters.rivals_for(self, hash: u32) -> read Rivals {
  claim @stamp(hash) == result.changed_at
  claim every file: FileId { result.files.has(file) == (@listings(hash, file) > 0) }

  @rivals[hash]
}

pub fn Exporters.add_candidates(self, hash: u32, edit files: Set<FileId>) {
  claim every file: FileId {
    if @listings(hash, file) > 0 { files.has(file) }
  }

  match @candidates(hash) {
    :nobody => {}
    :one(file) => files.add(file)
    :rivals => files.extend(@rivals[hash].files)
  }
}

// Most keystrokes change no export, and the rest change one. So this passes over the exports that
// are the same at each end of the two lists.
pub fn Exporters.update(edit self, file: FileId, before: Outline, after: Outline) {
  proved require every hash: u32 {
    @listings(hash, file) == before.exported_hashes().count_of(hash)
  }

  claim every hash: u32 {
    @listings(hash, file) == after.exported_hashes().count_of(hash)
  }

  claim every hash: u32 {
    every other: FileId {
      other == file or @listings(hash, other) == (old self).listings(hash, other)
    }
  }

  // A stamp only stays if the file exports the same names under its hash.
  claim @revision >= old @revision
  claim every name: Word {
    if @is_as_of(name.hash, old @revision) {
      @stamp(name.hash) == (old self).stamp(name.hash)
        and before.has_export(name) == after.has_export(name)
    }
  }

  (start, before_end, after_end) = changed_part(before, after)
  spec (was, now) = (before.exported_hashes(), after.exported_hashes())
  prove every hash: u32 {
    was.count_of(hash) - was[start..before_end].count_of(hash)
      == now.count_of(hash) - now[start..after_end].count_of(hash)
  }

  for at in start..before_end { @prefetch(before.export_hash(at)) }
  for at in start..before_end {
    invariant @has_relisted(old self, file, was[start..at], [])

    prove was[start..at + 1] == was[start..at] + [was[at]]
    prove was == was[..start] + was[start..at + 1] + was[at + 1..]
    @remove(file, before.export_hash(at))
  }

  @table.reserve(after_end - start)
  for at in start..after_end {
    invariant @has_relisted(old self, file, was[start..before_end], now[start..at])

    @add(file, after.export_hash(at))
    prove now[start..at + 1] == now[start..at] + [now[at]]
  }
}

// Whether just these listings of the file were removed and added, and no old stamp is left on them.
spec fn Exporters.has_relisted(
  self,
  earlier: Exporters,
  file: FileId,
  removed: [u32],
  added: [u32],
) -> Bool {
  @revision >= earlier.revision
    and (every hash: u32 {
      if removed.has(hash) or added.has(hash) {
        not @is_as_of(hash, earlier.revision)
      } else {
        @stamp(hash) == earlier.stamp(hash)
      }
    })
    and every hash: u32 {
      every listed: FileId {
        @listings(hash, listed) - earlier.listings(hash, listed)
          == if listed == file { added.count_of(hash) - removed.count_of(hash) } else { 0 }
      }
    }
}

// Returns where the exports that differ start, and where they end in each outline.
inline fn changed_part(before: Outline, after: Outline) -> (u32, u32, u32) {
  spec was = before.exported_hashes()
  spec now = after.exported_hashes()
  claim result.0 <= result.1 <= was.size and result.0 <= result.2 <= now.size
  claim was[..result.0] == now[..result.0] and was[result.1..] == now[result.2..]
  claim every name: Word {
    was[result.0..result.1].has(name.hash)
      or now[result.0..result.2].has(name.hash)
      or before.has_export(name) == after.has_export(name)
  }

  var start: u32 = 0, before_end = before.export_count, after_end = after.export_count
  while start < min(before_end, after_end) and is_same(before, start, after, start) {
    invariant every at in 0..start { before.export_at(at).is_like(after.export_at(at)) }

    start += 1
  }

  spec growth = after.export_count - before.export_count
  while start < min(before_end, after_end)
      and is_same(before, before_end - 1, after, after_end - 1) {
    invariant start <= before_end <= before.export_count,
      start <= after_end,
      after_end == before_end + growth
    invariant every at in before_end..before.export_count {
      before.export_at(at).is_like(after.export_at(at + growth))
    }

    invariant every at in after_end..after.export_count {
      after.export_at(at).is_like(before.export_at(at - growth))
    }

    before_end -= 1
    after_end -= 1
  }

  (start, before_end, after_end)
}

// Equal hashes aren't enough, since `changed_at` has to move whenever a name does.
inline fn is_same(a: Outline, in_a: u32, b: Outline, in_b: u32) -> Bool {
  claim result == a.export_at(in_a).is_like(b.export_at(in_b))

  a.export_hash(in_a) == b.export_hash(in_b) and a.export_name(in_a) == b.export_name(in_b)
}

inline fn Exporters.add(edit self, file: FileId, hash: u32) {
  require u32(file) < has_rivals
  claim @has_relisted(old self, file, [], [hash])

  if @table.find_or_insert(hash, u32(file)) is some(at) { @add_rival(file, hash, at) }
}

fn Exporters.add_rival(edit self, file: FileId, hash: u32, at: Size) {
  proved require u32(file) < has_rivals
  proved require @table.entry(at) is some((its_hash, _)) and its_hash == hash
  claim @has_relisted(old self, file, [], [hash])

  if @table.value(at) != has_rivals {
    @rivals[hash] = Rivals { files: [FileId(@table.value(at))], changed_at: 0 }
    @table.set_value(at, has_rivals)
  }

  @revision += 1
  edit rivals = @rivals[hash]
  rivals.files.push(file)
  rivals.changed_at = @revision
}

fn Exporters.remove(edit self, file: FileId, hash: u32) {
  proved require @listings(hash, file) > 0
  claim @has_relisted(old self, file, [hash], [])

  at = @table.find(hash, _ => true) else panic("every export was added")
  if @table.value(at) != has_rivals {
    @table.remove(at)
    return
  }

  @revision += 1
  edit rivals = @rivals[hash]
  rivals.files.swap_remove(rivals.files.find(file) else panic("every export was added"))
  rivals.changed_at = @revision
  if rivals.files is [only] {
    @table.set_value(at, u32(only))
    @rivals.swap_remove(hash)
  }
}
