// Compares every answer with the plain index's, on projects that no parser would report: spans that
// overlap or are huge, scopes in any order, and names of every size.

import random
import ../facts {
  Alias, Declaration, Import, Member, ModuleImport, QualifiedUse, Scope, Span, Use, Wildcard,
}
import ./pair { Pair }

// Makes up files and places. The range of each choice differs from one project to the next.
data Shape {
  paths: List<Text>,
  names: List<Text>,
  offsets: List<u32>,
  scopes: Int,
  items: Int,
  has_members: Bool,
  rng: random.Rng,
}

fn Shape.new(seed: u64, paths: Int, names: Int, scopes: Int, items: Int) -> Shape {
  var rng = random.new(seed)
  stride = [1, 1, 300, 70_000_000][rng.below(4)]
  Shape {
    paths: List.filled_by(paths, at => spelled(at, edit rng)),
    names: List.filled_by(names, at => spelled(at, edit rng)),
    offsets: List.filled_by(4 + rng.below(50), at => u32(at * stride)),
    scopes,
    items,
    has_members: rng.below(4) > 0,
    rng,
  }
}

// Words of one size often differ only in the middle, and the first may be empty.
fn spelled(number: Int, edit rng: random.Rng) -> Text {
  padding = "a".repeat([0, 0, 1, 3, 7, 15, 16, 40][rng.below(8)])
  if number == 0 { padding } else { "{padding}{number}{padding}" }
}

fn Shape.path(edit self) -> Text { @paths[@rng.below(@paths.size)] }
fn Shape.name(edit self) -> Text { @names[@rng.below(@names.size)] }
fn Shape.offset(edit self) -> u32 { @offsets[@rng.below(@offsets.size)] }
fn Shape.is_exported(edit self) -> Bool { @rng.below(3) > 0 }

fn Shape.span(edit self) -> Span {
  start = @offset()
  Span { start, end: if @rng.below(8) == 0 { max(start, @offset()) } else { start + 1 } }
}

fn Shape.scope(edit self, parent: Size?, has_imports: Bool, has_modules: Bool) -> Scope {
  var scope = Scope { parent }
  for _ in 0..@rng.below(if parent is none { 2 * @items } else { @items }) {
    (path, name, span, is_exported) = (@path(), @name(), @span(), @is_exported())
    match @rng.below(if @has_members { 15 } else { 12 }) {
      0 | 1 => scope.declarations.push(Declaration { name, span, is_exported })
      2 | 3 if has_imports => {
        alias: Alias? = if @rng.below(3) == 0 {
          Alias { name: @name(), span: @span() }
        } else {
          none
        }

        scope.imports.push(Import { path, name, span, alias, is_exported })
      }
      4 | 5 if has_imports => scope.wildcards.push(Wildcard { path, span, is_exported })
      6 | 7 if has_modules => {
        scope.module_imports.push(ModuleImport { path, name, span, is_exported })
      }
      12..=14 => {
        members = List.filled_by(@rng.below(4), _ => Member { name: @name(), span: @span() })
        scope.qualified_uses.push(QualifiedUse { name, span, members })
      }
      else => scope.uses.push(Use { name, span })
    }
  }

  scope
}

fn Shape.file(edit self) -> List<Scope> {
  has_inner_imports = @rng.below(2) == 0
  scopes_with_modules = [0, 1, @scopes][@rng.below(3)]
  var scopes = List<Scope>()
  for at in 0..@rng.below(@scopes + 1) {
    parent: Size? = if at == 0 { none } else { @rng.below(at) }
    scopes.push(@scope(parent, at == 0 or has_inner_imports, at < scopes_with_modules))
  }

  scopes
}

fn ask_everything(edit pair: Pair, edit shape: Shape) {
  (path, at) = (shape.path(), shape.offset())
  name: Text = if shape.rng.below(4) == 0 { "fresh" } else { shape.name() }

  // There may be no file or no name there, so both may refuse.
  pair.compare_unused(path) catch _ {}
  pair.compare_jump(path, at) catch _ {}
  pair.compare_uses(path, at) catch _ {}
  pair.compare_rename(path, at, name) catch _ {}
}

fn compare_answers(take shape: Shape, changes: Int, questions: Int) {
  var pair =
    Pair(u64(shape.rng.below(1 << 32)), if shape.rng.below(4) == 0 { 500 } else { 1 << 30 })

  // This file, which no question is about, pushes the others' numbers up.
  unrelated = List.filled_by(400 * shape.rng.below(2), at => Wildcard {
    path: "unrelated {at}",
    span: Span { start: 0, end: 1 },
  })

  pair.index.set_file("unrelated", [Scope { wildcards: unrelated }])
  for _ in 0..changes {
    path = shape.path()
    if shape.rng.below(8) == 0 { pair.remove_file(path) } else { pair.set_file(path, shape.file()) }
    for _ in 0..questions { ask_everything(edit pair, edit shape) }
  }
}

test "a few crowded files get the plain index's answers" (seed: u64) {
  shape = Shape(seed, paths: 4, names: 4, scopes: 5, items: 5)
  compare_answers(shape, changes: 25, questions: 8)
}

test "files with so few names that most members resolve get the plain index's answers" (seed: u64) {
  shape = Shape(seed, paths: 3, names: 2, scopes: 3, items: 8)
  compare_answers(shape, changes: 15, questions: 8)
}

test "many small files get the plain index's answers" (seed: u64) {
  shape = Shape(seed, paths: 70, names: 3 + Int(seed % 40), scopes: 2, items: 7)
  compare_answers(shape, changes: 150, questions: 1)
}

test "large files get the plain index's answers" (seed: u64) {
  shape = Shape(seed, paths: 3, names: 400, scopes: 3, items: 300)
  compare_answers(shape, changes: 5, questions: 4)
}
