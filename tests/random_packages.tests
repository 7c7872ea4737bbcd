// Compares the index with the plain one on packages that are large enough for it to change course.

import random
import ../index/words { Hasher }
import ../plain/plain_index { PlainIndex }
import ../scopeindex { Index }
import ./workspace { scopes_of, span_of }

data Pair { index: Index, plain: PlainIndex, rng: random.Rng }

fn Pair.new(seed: u64, max_cache_bytes: Size = 1 << 30) -> Pair {
  var rng = random.new(seed)
  hasher = if rng.below(4) == 0 { Hasher.colliding() } else { Hasher() }
  Pair { index: Index.with_hasher(hasher, max_cache_bytes), plain: PlainIndex(), rng }
}

fn Pair.write(edit self, path: Str, source: Str) {
  scopes = scopes_of(source)
  @index.set_file(path, scopes)
  @plain.set_file(path, scopes)
}

// A file's first export is its third word.
const first_export = span_of(2).start

test "members of many qualifiers get the plain index's uses and renames" (seed: u64) {
  var pair = Pair(seed)
  (modules, names) = (2 + pair.rng.below(20), 3 + pair.rng.below(8))
  pair.write("util", "pub def parse")
  for at in 0..modules {
    var source = "pub import util as T{pair.rng.below(names)} "
    for _ in 0..pair.rng.below(8) {
      (other, name) = ("m{pair.rng.below(modules)}", "T{pair.rng.below(names)}")
      source.add(match pair.rng.below(8) {
        0..=2 => "pub from {other} * "
        3 => "pub from {other} {name} "
        4 => "\{ from m0 * {name}.parse } "
        5 => "\{ import m0 as m m.{name}.parse } "
        else => "{name}.parse "
      })
    }

    pair.write("m{at}", source)
  }

  expect pair.index.uses_at("util", first_export) == pair.plain.uses_at("util", first_export)
  for (path, at) in [("util", first_export), ("m1", span_of(4).start)] {
    for name in ["T0", "parse", "fresh"] {
      expect pair.index.rename_at(path, at, name) == pair.plain.rename_at(path, at, name)
    }
  }
}

// Most of the modules have an x, and some of the folders are too wide for a sketch.
fn Pair.change_a_module(edit self, at: Int) {
  (other, folder) = ("m{@rng.below(100)}", "d{@rng.below(4)}")
  @write("m{at}", match @rng.below(40) {
    0 => "pub def x"
    1 => "pub def y"
    2 => "pub from {folder} x"
    3 => "pub from {folder} x as y"
    4 => "pub from {other} y as x"
    5 => "pub from {folder} *"
    6..=19 => "pub from a x"
    else => "pub from gone x"
  })
}

fn Pair.any_import(edit self) -> Text {
  path: Text = if @rng.below(4) == 0 { "a" } else { "d{@rng.below(4)}" }
  "from {path} {["*", "*", "x", "y"][@rng.below(4)]} "
}

fn Pair.with_many_rivals(seed: u64) -> Pair {
  var pair = Pair(seed)
  pair.write("a", "pub def x pub def y pub from d0 x as z")
  for at in 0..100 { pair.change_a_module(at) }
  for at in 0..4 {
    count = [2, 10, 70, 90][pair.rng.below(4)]
    first = pair.rng.below(100 - count)
    var source = List.filled_by(count, k => "pub from m{first + k} * ").join("")
    for _ in 0..pair.rng.below(3) { source.add("pub {pair.any_import()}") }
    pair.write("d{at}", source)
  }

  for at in 0..4 {
    imports = List.filled_by(1 + pair.rng.below(4), _ => pair.any_import()).join("")
    pair.write("u{at}", "{imports} x y z \{ {pair.any_import()} x x y }")
  }

  pair
}

test "renames among many rivals get the plain index's plans" (seed: u64) {
  var pair = Pair.with_many_rivals(seed)
  for (word, name) in [(2, "y"), (5, "x"), (11, "x"), (11, "fresh")] {
    at = span_of(word).start
    expect pair.index.rename_at("a", at, name) == pair.plain.rename_at("a", at, name)
  }
}

// Most edits leave the package's x as a's, and only move the file's sites or its declarations.
fn Pair.change_the_package(edit self, modules: Int) {
  typed = ["", "typed ", `{ def local local } `, "def private ", "from a y "][@rng.below(5)]
  (path, other) = ("m{@rng.below(4)}", "m{@rng.below(modules)}")
  match @rng.below(16) {
    0 => expect @index.remove_file(path) == @plain.remove_file(path)
    1 => @write(path, "{typed} pub def x")
    2 => @write(path, "{typed} pub from far w as x")
    3 => @write(path, "{typed} pub from {other} x")
    4 => @write(path, "{typed} pub from far *")
    5 | 6 =>
      @write("far", typed + ["", "pub def w", "pub from a x as w", "pub def x"][@rng.below(4)])
    7 | 8 => @write("a", "{typed} pub def x pub def y")
    9 => @write("rival", "{typed} pub def x")
    10 | 11 => @write("via", "pub from pkg * pub from {["m0", "rival"][@rng.below(2)]} *")
    12 | 13 => @write(path, "{typed} pub from gone x")
    else => @write(path, "{typed} pub from a x")
  }
}

test "what's remembered about a large package keeps up with edits and the limit" (seed: u64) {
  limit = [0, 12_000, 1 << 30, 1 << 30][seed % 4]
  var pair = Pair(seed, limit)
  modules = [40, 70][pair.rng.below(2)]
  pair.write("a", "pub def x pub def y")
  pair.write("pkg", "pub from a * " + List.filled_by(modules, at => "pub from m{at} *").join(" "))
  pair.write("via", "pub from pkg * pub from m0 *")
  sources = 2 + pair.rng.below(2)
  for at in 0..modules {
    pair.write("m{at}", "pub from {["a", "pkg", "gone"][pair.rng.below(sources)]} x")
  }

  most = List.filled_by(modules - 2, at => "pub from m{at + 2} *").join(" ")
  pair.write("most", "pub from a * {most}")
  for _ in 0..20 {
    pair.change_the_package(modules)
    var source = "x y "
    for name in ["*", "x", ["*", "x"][pair.rng.below(2)]] {
      source.add("from {["a", "pkg", "via", "m0", "most"][pair.rng.below(5)]} {name} ")
    }

    pair.write("main", source)
    expect pair.index.unused_imports("main") == pair.plain.unused_imports("main")
    expect pair.index.cache_stats().bytes <= limit
  }
}
