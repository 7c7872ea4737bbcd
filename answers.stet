// What the index tells its caller.

import ./facts { Span }

// A place in the project. Lists of them are sorted by path, and then by span.
pub data Location { path: Frozen<Text>, span: Span }

pub fn Location.new(path: Str, span: Span) -> Location {
  Location { path: Frozen.of(copy path), span }
}

// What a name means.
pub type Resolution =
  | found(Location)
  // These declarations compete, and none of them is nearer than the others.
  | ambiguous(List<Location>)
  | unresolved

pub spec fn Resolution.locations(self) -> [Location] {
  match self {
    :found(location) => [location]
    :ambiguous(locations) => locations
    :unresolved => []
  }
}

// A place where a symbol is named, apart from its declaration.
pub data Reference {
  location: Location,
  // It's the name that an import asks for, and not a use or a member.
  is_import: Bool,
  // The symbol is only one of the declarations that it may mean.
  is_ambiguous: Bool,
}

// What a rename would do.
pub data RenamePlan {
  // The places where the new name has to be written.
  edits: List<Location>,
  // If there are none, the edits leave every name with the meaning that it has now.
  conflicts: List<Conflict>,
}

pub data Conflict {
  kind: ConflictKind,
  location: Location,
  // What the name at that place would mean after the edits.
  would_mean: Resolution,
}

pub type ConflictKind =
  // This declaration or import has the new name already, in a scope that the rename gives it to.
  | duplicate
  // This is spelled like the new name, and its meaning would change.
  | captured
  // This would be renamed, and then something else would hide the symbol or compete with it.
  | shadowed
  // This stands for the symbol and for something else too, so no one spelling is right for it. If
  // that's another name with the same span, `would_mean` is its meaning if it kept its spelling.
  | ambiguous

pub data CacheStats {
  // How many lookups have had to search the files, because no answer was remembered or it was
  // stale. One search serves the other lookups that start from the same file.
  searches: Int,
  // About how much memory the remembered lookups take.
  bytes: Int,
}

// Why a question has no answer.
pub type QueryError = unknown_file | no_name_here | unresolved_name | ambiguous_name

QueryError is Shown {
  fn text(self) -> Text {
    match self {
      :unknown_file => "that file isn't in the index"
      :no_name_here => "there's no name at that position"
      :unresolved_name => "that name doesn't lead to a declaration"
      :ambiguous_name => "that name is ambiguous"
    }
  }
}

pub fn Location.order(self) -> (Str, u32, u32) { (@path.value[..], @span.start, @span.end) }
