// What the caller's parser reports about a file.

// Where something is written. It includes `start` and not `end`, in any unit that the caller likes.
pub data Span { start: u32, end: u32 } where start <= end

Span is Ordered

// A file is a list of scopes. The first is its top level, and has no parent. Each of the others
// gives the position of its parent in the list, which has to be earlier than its own. A report
// that's repeated in one scope counts once. So do reports that differ only in `is_exported`, and
// that one is exported.
pub data Scope {
  parent: Size? = none,
  declarations: List<Declaration> = [],
  module_imports: List<ModuleImport> = [],
  imports: List<Import> = [],
  wildcards: List<Wildcard> = [],
  uses: List<Use> = [],
  qualified_uses: List<QualifiedUse> = [],
}

// A declaration is visible in the whole of its scope. For one that's only visible from some point
// on, such as a `let`, open a new scope there. Other files can import it if it's exported and at
// the top level.
pub data Declaration { name: Text, span: Span, is_exported: Bool = false }

// Gives a name to the whole file at `path`, as `import a as m` does. `span` is where that name is
// written. It counts as a declaration of the name, even if the file isn't in the index.
pub data ModuleImport { path: Text, name: Text, span: Span, is_exported: Bool = false }

// Brings in a name that the file at `path` exports. `span` is where that name is written. If the
// import is exported and at the top level, it's a re-export.
pub data Import {
  path: Text,
  name: Text,
  span: Span,
  alias: Alias? = none,
  is_exported: Bool = false,
}

// The `y` in `import x as y`.
pub data Alias { name: Text, span: Span }

// Brings in every name that the file at `path` exports, apart from those that its own scope
// declares or imports by name. If it's exported and at the top level, it re-exports them.
pub data Wildcard { path: Text, span: Span, is_exported: Bool = false }

// A place where a name is used.
pub data Use { name: Text, span: Span }

// A use that members follow, as in `geo.shapes.area`. The first name is an ordinary use.
pub data QualifiedUse { name: Text, span: Span, members: List<Member> }

// A member's qualifier is the name just before it. It means what importing its name would, from the
// file of each module import that a jump from its qualifier finds.
pub data Member { name: Text, span: Span }

// The scope at this position has a parent that it can't have, or lacks one.
pub data BadParent { scope: Size }

BadParent is Shown {
  fn text(self) -> Text {
    if @scope == 0 {
      "scope 0 is the top level, so it can't have a parent"
    } else {
      "scope {@scope} needs an earlier scope as its parent"
    }
  }
}

pub spec fn has_parents_first(scopes: [Scope]) -> Bool {
  every at in 1..scopes.size { scopes[at].parent is some(parent) and parent < at }
}

// Fails unless the scopes form one tree.
pub fn check_nesting(scopes: [Scope]) fails BadParent {
  for at, scope in scopes {
    is_nested = if scope.parent is some(parent) { parent < at } else { at == 0 }
    if not is_nested { fail BadParent { scope: at } }
  }
}
