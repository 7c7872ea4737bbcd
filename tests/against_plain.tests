// Compares every answer with the plain index's, on projects that no parser would report: spans that
// overlap or are huge, scopes in any order, and names of every size.

import random
import ../facts {
  Alias, Declaration, Import, Member, ModuleImport, QualifiedUse, Scope, Span, Use, Wildcard,
}
import ../index/words { Hasher }
import ../plain/plain_index { PlainIndex }
import ../scopeindex { Index }

// The range of each choice, which differs from one project to the next.
data Shape {
  paths: List<Text>,
  names: List<Text>,
  offsets: List<u32>,
  scopes: Int,
  items: Int,
  has_members: Bool,
}

data Trial { index: Index, plain: PlainIndex, shape: Shape, rng: random.Rng }

fn Trial.new(seed: u64, paths: Int, names: Int, scopes: Int, items: Int) -> Trial {
  var rng = random.new(seed)
  stride = [1, 1, 300, 70_000_000][rng.below(4)]
  shape = Shape {
    paths: List.filled_by(paths, at => spelled(at, edit rng)),
    names: List.filled_by(names, at => spelled(at, edit rng)),
    offsets: List.filled_by(4 + rng.below(50), at => u32(at * stride)),
    scopes,
    items,
    has_members: rng.below(4) > 0,
  }

  hasher = if rng.below(3) == 0 { Hasher.colliding() } else { Hasher() }
  var index = Index.with_hasher(hasher, if rng.below(4) == 0 { 500 } else { 1 << 30 })

  // This file, which no question is about, pushes the others' numbers up.
  unrelated = List.filled_by(400 * rng.below(2), at => Wildcard {
    path: "unrelated {at}",
    span: Span { start: 0, end: 1 },
  })

  index.set_file("unrelated", [Scope { wildcards: unrelated }])
  Trial { index, plain: PlainIndex(), shape, rng }
}

// Words of one size often differ only in the middle, and the first may be empty.
fn spelled(number: Int, edit rng: random.Rng) -> Text {
  padding = "a".repeat([0, 0, 1, 3, 7, 15, 16, 40][rng.below(8)])
  if number == 0 { padding } else { "{padding}{number}{padding}" }
}

fn Trial.path(edit self) -> Text { @shape.paths[@rng.below(@shape.paths.size)] }
fn Trial.name(edit self) -> Text { @shape.names[@rng.below(@shape.names.size)] }
fn Trial.offset(edit self) -> u32 { @shape.offsets[@rng.below(@shape.offsets.size)] }
fn Trial.is_exported(edit self) -> Bool { @rng.below(3) > 0 }

fn Trial.span(edit self) -> Span {
  start = @offset()
  Span { start, end: if @rng.below(8) == 0 { max(start, @offset()) } else { start + 1 } }
}

fn Trial.scope(edit self, parent: Size?, has_imports: Bool, has_modules: Bool) -> Scope {
  var scope = Scope { parent }
  for _ in 0..@rng.below(if parent is none { 2 * @shape.items } else { @shape.items }) {
    (path, name, span, is_exported) = (@path(), @name(), @span(), @is_exported())
    match @rng.below(if @shape.has_members { 15 } else { 12 }) {
      0 | 1 => scope.declarations.push(Declaration { name, span, is_exported })
      2 | 3 if has_imports => {
        alias: Alias? = if @rng.below(3) == 0 {
          Alias { name: @name(), span: @span() }
        } else {
          none
        }

        scope.imports.push(Import { path, name, span, alias, is_exported })
      }
      4 | 5 if has_imports => scope.wildcards.push(Wildcard { path, span, is_exported })
      6 | 7 if has_modules => {
        scope.module_imports.push(ModuleImport { path, name, span, is_exported })
      }
      12..=14 => {
        members = List.filled_by(@rng.below(4), _ => Member { name: @name(), span: @span() })
        scope.qualified_uses.push(QualifiedUse { name, span, members })
      }
      else => scope.uses.push(Use { name, span })
    }
  }

  scope
}

fn Trial.change(edit self) {
  path = @path()
  if @rng.below(8) == 0 {
    expect @index.remove_file(path) == @plain.remove_file(path)
    return
  }

  has_inner_imports = @rng.below(2) == 0
  scopes_with_modules = [0, 1, @shape.scopes][@rng.below(3)]
  var scopes = List<Scope>()
  for at in 0..@rng.below(@shape.scopes + 1) {
    parent: Size? = if at == 0 { none } else { @rng.below(at) }
    scopes.push(@scope(parent, at == 0 or has_inner_imports, at < scopes_with_modules))
  }

  @index.set_file(path, scopes)
  @plain.set_file(path, scopes)
}

// Returns the answer as text, or the reason that there's none.
fn shown<T: Shown, E: Shown>(ask: fn() -> T fails E) -> Text {
  ("{ask()}") catch e { "{e}" }
}

fn Trial.compare(edit self) {
  (path, at) = (@path(), @offset())
  name: Text = if @rng.below(4) == 0 { "fresh" } else { @name() }
  expect shown(() => @index.unused_imports(path)) == shown(() => @plain.unused_imports(path))
  expect shown(() => @index.definition_at(path, at)) == shown(() => @plain.definition_at(path, at))
  expect shown(() => @index.uses_at(path, at)) == shown(() => @plain.uses_at(path, at))
  expect shown(() => @index.rename_at(path, at, name))
    == shown(() => @plain.rename_at(path, at, name))
}

fn Trial.run(edit self, changes: Int, questions: Int) {
  for _ in 0..changes {
    @change()
    for _ in 0..questions { @compare() }
  }
}

test "a few crowded files get the plain index's answers" (seed: u64) {
  var trial = Trial(seed, paths: 4, names: 4, scopes: 5, items: 5)
  trial.run(changes: 25, questions: 8)
}

test "files with so few names that most members resolve get the plain index's answers" (seed: u64) {
  var trial = Trial(seed, paths: 3, names: 2, scopes: 3, items: 8)
  trial.run(changes: 15, questions: 8)
}

test "many small files get the plain index's answers" (seed: u64) {
  var trial = Trial(seed, paths: 70, names: 3 + Int(seed % 40), scopes: 2, items: 7)
  trial.run(changes: 150, questions: 1)
}

test "large files get the plain index's answers" (seed: u64) {
  var trial = Trial(seed, paths: 3, names: 400, scopes: 3, items: 300)
  trial.run(changes: 5, questions: 4)
}
