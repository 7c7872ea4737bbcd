// Gives an index and the plain one the same files, and expects the same answers from them.

import random
import ../answers { QueryError }
import ../facts { Scope }
import ../index/words { Hasher }
import ../plain/plain_index { PlainIndex }
import ../scopeindex { Index }
import ./workspace { scopes_of }

pub data Pair { index: Index, plain: PlainIndex, rng: random.Rng }

// In one pair in three, the index's hashes collide.
pub fn Pair.new(seed: u64, max_cache_bytes: Size = 1 << 30) -> Pair {
  var rng = random.new(seed)
  hasher = if rng.below(3) == 0 { Hasher.colliding() } else { Hasher() }
  Pair { index: Index.with_hasher(hasher, max_cache_bytes), plain: PlainIndex(), rng }
}

pub fn Pair.set_file(edit self, path: Str, scopes: [Scope]) {
  @index.set_file(path, scopes)
  @plain.set_file(path, scopes)
}

pub fn Pair.write(edit self, path: Str, source: Str) { @set_file(path, scopes_of(source)) }

pub fn Pair.remove_file(edit self, path: Str) {
  expect @index.remove_file(path) == @plain.remove_file(path)
}

// Each of these fails with the index's error if both refuse the question for the same reason.
pub fn Pair.compare_unused(edit self, path: Str) {
  compare(() => @index.unused_imports(path), () => @plain.unused_imports(path))
}

pub fn Pair.compare_jump(edit self, path: Str, at: u32) {
  compare(() => @index.definition_at(path, at), () => @plain.definition_at(path, at))
}

pub fn Pair.compare_uses(edit self, path: Str, at: u32) {
  compare(() => @index.uses_at(path, at), () => @plain.uses_at(path, at))
}

pub fn Pair.compare_rename(edit self, path: Str, at: u32, name: Str) {
  compare(() => @index.rename_at(path, at, name), () => @plain.rename_at(path, at, name))
}

fn compare<T: Equal>(ask_index: fn() -> T fails QueryError, ask_plain: fn() -> T fails QueryError) {
  (answer, expected) = (outcome(ask_index), outcome(ask_plain))
  expect answer == expected
  if answer is :refused(reason) { fail reason }
}

type Outcome<T> = answered(T) | refused(QueryError)

fn outcome<T>(ask: fn() -> T fails QueryError) -> Outcome<T> {
  :answered(ask() catch e { return :refused(e) })
}
