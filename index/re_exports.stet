// The graph of wildcard re-exports. A file that has any is a hub, and most files aren't.

import bitset { BitSet }
import ./paths { FileId }

pub type ReExports {
  targets: Map<FileId, List<FileId>> = Map(),
  is_hub: List<Bool> = [],
  // The revision at which each file's wildcard re-exports last changed.
  changed_at: List<Int> = [],
  pub readonly revision: Int = 0,
}

pub fn ReExports.new() -> ReExports { ReExports {} }

// Makes room for files with numbers under `count`.
pub fn ReExports.grow_to(edit self, count: Size) {
  @is_hub.grow_to(count, false)
  @changed_at.grow_to(count, 0)
}

pub inline fn ReExports.is_a_hub(self, file: FileId) -> Bool { @is_hub[u32(file)] }

pub fn ReExports.targets_of(self, file: FileId) -> [FileId] {
  if @is_a_hub(file) { @targets[file][..] } else { [] }
}

pub inline fn ReExports.has_changed_since(self, file: FileId, revision: Int) -> Bool {
  @changed_at[u32(file)] > revision
}

pub fn ReExports.set(edit self, file: FileId, take targets: List<FileId>) {
  if @targets_of(file) == targets { return }

  @revision += 1
  @changed_at[u32(file)] = @revision
  @is_hub[u32(file)] = not targets.is_empty()
  if targets.is_empty() { @targets.swap_remove(file) } else { @targets[file] = targets }
}

// Returns `start` and the files that it leads to, through the hubs that `passes_on` accepts. Each
// file is read once, so a circle ends.
pub fn ReExports.reach(self, start: FileId, passes_on: fn(FileId) -> Bool) -> BitSet {
  var seen = BitSet(), hubs: List<FileId> = [start], next = 0
  seen.add(u32(start))
  while next < hubs.size {
    hub = hubs[next]
    next += 1
    if not passes_on(hub) { continue }
    for file in @targets_of(hub) {
      if seen.add(u32(file)) and @is_a_hub(file) { hubs.push(file) }
    }
  }

  seen
}
