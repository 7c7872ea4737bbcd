// Makes random edits to an index and to the model. With so few paths and names, most projects have
// shadowing, competing wildcards, circles and missing files.

import random
import ../facts { Scope, Span }
import ../scopeindex { Index }
import ./model { Model }
import ./workspace { scopes_of }

pub const paths: List<Text> = ["a", "b", "c", "d"]
pub const names: List<Text> = ["x", "y", "z"]

pub data Session {
  index: Index,
  model: Model,
  rng: random.Rng,
  // An import takes three words, so two can only share a span if this is more than that.
  words_per_span: u32 = 1,
  all_paths: List<Text> = paths,
}

// One session in four has a cache so small that it keeps filling up.
pub fn Session.new(seed: u64) -> Session {
  index = if seed % 4 == 3 { Index.with_cache_limit(500) } else { Index() }
  Session { index, model: Model {}, rng: random.new(seed) }
}

// Adds, replaces or removes one file.
pub fn Session.change(edit self) {
  path = @pick(@all_paths)
  if @rng.below(6) == 0 {
    was_there = @model.files.swap_remove(path) is not none
    expect @index.remove_file(path) == was_there
  } else {
    @write(path, @source(), @words_per_span)
  }
}

pub fn Session.write(edit self, path: Str, source: Str, words_per_span: u32 = 1) {
  var scopes = scopes_of(source)
  if words_per_span > 1 {
    move_spans(edit scopes, span => overlapped(span, words_per_span))
  }

  @set_file(path, scopes)
}

pub fn Session.set_file(edit self, path: Str, take scopes: List<Scope>) {
  @index.set_file(path, scopes)
  @model.files[path] = scopes
}

fn overlapped(span: Span, words_per_span: u32) -> Span {
  start = span.start / (10 * words_per_span)
  Span { start, end: start + 1 }
}

pub fn move_spans(edit scopes: [Scope], moved: fn(Span) -> Span) {
  for edit scope in scopes {
    for edit declaration in scope.declarations { declaration.span = moved(declaration.span) }
    for edit whole in scope.module_imports { whole.span = moved(whole.span) }
    for edit wildcard in scope.wildcards { wildcard.span = moved(wildcard.span) }
    for edit use in scope.uses { use.span = moved(use.span) }
    for edit use in scope.qualified_uses {
      use.span = moved(use.span)
      for edit member in use.members { member.span = moved(member.span) }
    }

    for edit named in scope.imports {
      named.span = moved(named.span)
      if edit named.alias is some(alias) { alias.span = moved(alias.span) }
    }
  }
}

pub fn Session.pick(edit self, choices: [Text]) -> Text { choices[@rng.below(choices.size)] }

fn Session.source(edit self) -> Text {
  var source = "", depth = 0
  for _ in 0..@rng.below(23) {
    prefix = if @rng.below(3) == 0 { "" } else { "pub " }
    name = @pick(names)
    path = @pick(@all_paths)
    item: Text = match @rng.below(20) {
      0 | 1 => "{prefix}def {name}"
      2 => "{prefix}from {path} {name}"
      3 => "{prefix}from {path} {name} as {@pick(names)}"
      4..=6 => "{prefix}from {path} *"
      7 | 8 if depth > 0 => "}"
      8 | 9 => "\{"
      10..=12 => "{prefix}import {path} as {name}"
      13..=15 => List.filled_by(2 + @rng.below(3), _ => @pick(names)).join(".")
      else => name
    }

    depth += Int(item == "\{") - Int(item == "}")
    source.add("{item} ")
  }

  source
}
