// Compares the index with the plain one on packages that are large enough for it to change course.

import random
import ../index/words { Hasher }
import ../plain/plain_index { PlainIndex }
import ../scopeindex { Index }
import ./workspace { parse, span_of, words_of }

data Pair { index: Index, plain: PlainIndex, rng: random.Rng }

fn Pair.new(seed: u64) -> Pair {
  var rng = random.new(seed)
  hasher = if rng.below(4) == 0 { Hasher.colliding() } else { Hasher() }
  Pair { index: Index.with_hasher(hasher, 1 << 30), plain: PlainIndex(), rng }
}

fn Pair.write(edit self, path: Str, source: Str) {
  scopes = parse(words_of(source))
  @index.set_file(path, scopes)
  @plain.set_file(path, scopes)
}

// A file's first export is its third word.
const first_export = span_of(2).start

test "members of many qualifiers get the plain index's uses and renames" (seed: u64) {
  var pair = Pair(seed)
  (modules, names) = (2 + pair.rng.below(20), 3 + pair.rng.below(8))
  pair.write("util", "pub def parse")
  for at in 0..modules {
    var source = "pub import util as T{pair.rng.below(names)} "
    for _ in 0..pair.rng.below(8) {
      (other, name) = ("m{pair.rng.below(modules)}", "T{pair.rng.below(names)}")
      source.add(match pair.rng.below(8) {
        0..=2 => "pub from {other} * "
        3 => "pub from {other} {name} "
        4 => "\{ from m0 * {name}.parse } "
        5 => "\{ import m0 as m m.{name}.parse } "
        else => "{name}.parse "
      })
    }

    pair.write("m{at}", source)
  }

  expect pair.index.uses_at("util", first_export) == pair.plain.uses_at("util", first_export)
  for (path, at) in [("util", first_export), ("m1", span_of(4).start)] {
    for name in ["T0", "parse", "fresh"] {
      expect pair.index.rename_at(path, at, name) == pair.plain.rename_at(path, at, name)
    }
  }
}
