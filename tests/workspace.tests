// Lets tests write their files in a toy language, whose words are separated by spaces.
//
//     { … }                a scope
//     def x                a declaration
//     from a x             an import from the file a
//     from a x as y        one with an alias
//     from a *             a wildcard import
//     import a as m        a module import
//     pub …                exports the declaration or import that follows
//     x                    a use
//     m.x.y                a use and its members, which count as the words `m`, `.x` and `.y`
//
// A name can have a tag, as in `x#outer`, which only serves to point at that word. A test writes a
// place as `path:word`.

import ../answers { Location, Resolution }
import ../facts {
  Alias, Declaration, Import, Member, ModuleImport, QualifiedUse, Scope, Span, Use, Wildcard,
}
import ../scopeindex { Index }

pub type Workspace { pub index: Index, words: Map<Text, List<Text>> = Map() }

pub fn Workspace.new(files: [(Str, Str)]) -> Workspace {
  var workspace = Workspace { index: Index() }
  for (path, source) in files { workspace.write(path, source) }
  workspace
}

pub fn Workspace.write(edit self, path: Str, source: Str) {
  words = words_of(source)
  @index.set_file(path, parse(words))
  @words[path] = words
}

// Returns the places of the name's declarations, or "unresolved".
pub fn Workspace.jump(edit self, place: Str) -> Text {
  (path, offset) = @cursor(place)
  resolution = @index.definition_at(path, offset)
  @describe(resolution)
}

// Returns the places that refer to a symbol, with a ? after each that's ambiguous.
pub fn Workspace.uses(edit self, place: Str) -> Text {
  (path, offset) = @cursor(place)
  references = @index.uses_at(path, offset)
  references
    .map(found => @place(found.location) + if found.is_ambiguous { "?" } else { "" })
    .join(" ")
}

pub fn Workspace.unused(edit self, path: Str) -> Text {
  spans = @index.unused_imports(path)
  spans.map(span => @place(Location(path, span))).join(" ")
}

// Returns a rename's edits, and then each of its conflicts.
pub fn Workspace.plan(edit self, place: Str, new_name: Str) -> Text {
  edits = @edits(place, new_name)
  ([edits] + @conflicts(place, new_name)).join("; ")
}

pub fn Workspace.edits(edit self, place: Str, new_name: Str = "fresh") -> Text {
  (path, offset) = @cursor(place)
  plan = @index.rename_at(path, offset, new_name)
  plan.edits.map(location => @place(location)).join(" ")
}

pub fn Workspace.conflicts(edit self, place: Str, new_name: Str) -> List<Text> {
  (path, offset) = @cursor(place)
  plan = @index.rename_at(path, offset, new_name)
  plan.conflicts.map(
    found => "{@place(found.location)} {found.kind.name}: {@describe(found.would_mean)}"
  )
}

pub fn Workspace.cursor(self, place: Str) -> (Text, u32) {
  (path, some(word)) = place.cut(':') else panic("a place is path:word")
  words = @words[path]
  at = words.find_where(other => other == word) else panic("the file has no such word")
  if words[at + 1..].any(other => other == word) { panic("tag the word to tell it from others") }
  (path, span_of(at).start)
}

pub fn Workspace.describe(self, resolution: Resolution) -> Text {
  match resolution {
    :found(location) => @place(location)
    :ambiguous(locations) => locations.map(location => @place(location)).join(" or ")
    :unresolved => "unresolved"
  }
}

pub fn Workspace.place(self, location: Location) -> Text {
  "{location.path}:{@words[location.path][location.span.start / 10]}"
}

// Each word starts ten units after the one before it.
pub fn span_of(word: Int) -> Span { Span { start: u32(10 * word), end: u32(10 * word + 5) } }

pub fn scopes_of(source: Str) -> List<Scope> { parse(words_of(source)) }

fn words_of(source: Str) -> List<Text> {
  spaced = source.replace(".", " .")
  spaced.words().map(word => copy word)
}

fn name_of(word: Str) -> Text { word.cut('#').0 }

pub fn parse(words: [Text]) -> List<Scope> {
  var scopes: List<Scope> = [Scope {}], current: Size = 0, at = 0
  while at < words.size {
    if words[at] == "\{" {
      scopes.push(Scope { parent: current })
      current = scopes.size - 1
      at += 1
    } else if words[at] == "}" {
      current = scopes[current].parent else panic("a brace closes nothing")
      at += 1
    } else {
      is_exported = words[at] == "pub"
      at = parse_item(words, at + Int(is_exported), is_exported, edit scopes[current])
    }
  }

  scopes
}

// Returns where the item ends.
fn parse_item(words: [Text], at: Int, is_exported: Bool, edit scope: Scope) -> Int {
  match words[at..] {
    ["def", name, ..] => {
      span = span_of(at + 1)
      scope.declarations.push(Declaration { name: name_of(name), span, is_exported })
      at + 2
    }
    ["import", path, "as", name, ..] => {
      span = span_of(at + 3)
      scope.module_imports.push(ModuleImport { path, name: name_of(name), span, is_exported })
      at + 4
    }
    ["from", path, star, ..] if name_of(star) == "*" => {
      scope.wildcards.push(Wildcard { path, span: span_of(at + 2), is_exported })
      at + 3
    }
    ["from", path, name, "as", alias_word, ..] => {
      span = span_of(at + 2)
      alias = Alias { name: name_of(alias_word), span: span_of(at + 4) }
      scope.imports.push(Import { path, name: name_of(name), span, alias, is_exported })
      at + 5
    }
    ["from", path, name, ..] => {
      scope.imports.push(Import { path, name: name_of(name), span: span_of(at + 2), is_exported })
      at + 3
    }
    else => {
      var members = List<Member>(), end = at + 1
      while words.get(end) is some(word) and word.strip_prefix(".") is some(member) {
        members.push(Member { name: name_of(member), span: span_of(end) })
        end += 1
      }

      (name, span) = (name_of(words[at]), span_of(at))
      if members.is_empty() {
        scope.uses.push(Use { name, span })
      } else {
        scope.qualified_uses.push(QualifiedUse { name, span, members })
      }

      end
    }
  }
}
