// Compares the index with the plain one on packages that are large enough for it to change course.

import ./pair { Pair }
import ./workspace { span_of }

// A file's first export is its third word.
const first_export = span_of(2).start

test "members of many qualifiers get the plain index's uses and renames" (seed: u64) {
  var pair = Pair(seed)
  (modules, names) = (2 + pair.rng.below(20), 3 + pair.rng.below(8))
  pair.write("util", "pub def parse")
  for at in 0..modules {
    var source = "pub import util as T{pair.rng.below(names)} "
    for _ in 0..pair.rng.below(8) {
      (other, name) = ("m{pair.rng.below(modules)}", "T{pair.rng.below(names)}")
      source.add(match pair.rng.below(8) {
        0..=2 => "pub from {other} * "
        3 => "pub from {other} {name} "
        4 => "\{ from m0 * {name}.parse } "
        5 => "\{ import m0 as m m.{name}.parse } "
        else => "{name}.parse "
      })
    }

    pair.write("m{at}", source)
  }

  pair.compare_uses("util", first_export)
  for (path, at) in [("util", first_export), ("m1", span_of(4).start)] {
    for name in ["T0", "parse", "fresh"] { pair.compare_rename(path, at, name) }
  }
}

// Most of the modules have an x, and some of the folders are too wide for a sketch.
fn change_a_module(edit pair: Pair, at: Int) {
  (other, folder) = ("m{pair.rng.below(100)}", "d{pair.rng.below(4)}")
  pair.write("m{at}", match pair.rng.below(40) {
    0 => "pub def x"
    1 => "pub def y"
    2 => "pub from {folder} x"
    3 => "pub from {folder} x as y"
    4 => "pub from {other} y as x"
    5 => "pub from {folder} *"
    6..=19 => "pub from a x"
    else => "pub from gone x"
  })
}

fn any_import(edit pair: Pair) -> Text {
  path: Text = if pair.rng.below(4) == 0 { "a" } else { "d{pair.rng.below(4)}" }
  "from {path} {["*", "*", "x", "y"][pair.rng.below(4)]} "
}

fn pair_with_many_rivals(seed: u64) -> Pair {
  var pair = Pair(seed)
  pair.write("a", "pub def x pub def y pub from d0 x as z")
  for at in 0..100 { change_a_module(edit pair, at) }
  for at in 0..4 {
    count = [2, 10, 70, 90][pair.rng.below(4)]
    first = pair.rng.below(100 - count)
    var source = List.filled_by(count, k => "pub from m{first + k} * ").join("")
    for _ in 0..pair.rng.below(3) { source.add("pub {any_import(edit pair)}") }
    pair.write("d{at}", source)
  }

  for at in 0..4 {
    imports = List.filled_by(1 + pair.rng.below(4), _ => any_import(edit pair)).join("")
    pair.write("u{at}", "{imports} x y z \{ {any_import(edit pair)} x x y }")
  }

  pair
}

test "renames among many rivals get the plain index's plans" (seed: u64) {
  var pair = pair_with_many_rivals(seed)
  for (word, name) in [(2, "y"), (5, "x"), (11, "x"), (11, "fresh")] {
    at = span_of(word).start
    pair.compare_rename("a", at, name)
  }
}

// Most edits leave the package's x as a's, and only move the file's sites or its declarations.
fn change_the_package(edit pair: Pair, modules: Int) {
  typed = ["", "typed ", `{ def local local } `, "def private ", "from a y "][pair.rng.below(5)]
  (path, other) = ("m{pair.rng.below(4)}", "m{pair.rng.below(modules)}")
  match pair.rng.below(16) {
    0 => pair.remove_file(path)
    1 => pair.write(path, "{typed} pub def x")
    2 => pair.write(path, "{typed} pub from far w as x")
    3 => pair.write(path, "{typed} pub from {other} x")
    4 => pair.write(path, "{typed} pub from far *")
    5 | 6 => pair.write(
      "far",
      typed + ["", "pub def w", "pub from a x as w", "pub def x"][pair.rng.below(4)],
    )
    7 | 8 => pair.write("a", "{typed} pub def x pub def y")
    9 => pair.write("rival", "{typed} pub def x")
    10 | 11 => pair.write("via", "pub from pkg * pub from {["m0", "rival"][pair.rng.below(2)]} *")
    12 | 13 => pair.write(path, "{typed} pub from gone x")
    else => pair.write(path, "{typed} pub from a x")
  }
}

test "what's remembered about a large package keeps up with edits and the limit" (seed: u64) {
  limit = [0, 12_000, 1 << 30, 1 << 30][seed % 4]
  var pair = Pair(seed, limit)
  modules = [40, 70][pair.rng.below(2)]
  pair.write("a", "pub def x pub def y")
  pair.write("pkg", "pub from a * " + List.filled_by(modules, at => "pub from m{at} *").join(" "))
  pair.write("via", "pub from pkg * pub from m0 *")
  sources = 2 + pair.rng.below(2)
  for at in 0..modules {
    pair.write("m{at}", "pub from {["a", "pkg", "gone"][pair.rng.below(sources)]} x")
  }

  most = List.filled_by(modules - 2, at => "pub from m{at + 2} *").join(" ")
  pair.write("most", "pub from a * {most}")
  for _ in 0..20 {
    change_the_package(edit pair, modules)
    var source = "x y "
    for name in ["*", "x", ["*", "x"][pair.rng.below(2)]] {
      source.add("from {["a", "pkg", "via", "m0", "most"][pair.rng.below(5)]} {name} ")
    }

    pair.write("main", source)
    pair.compare_unused("main")
    expect pair.index.cache_stats().bytes <= limit
  }
}
