// A summary of where a name leads, as it concerns one target. A full list for each link could take
// quadratic memory.
//
// A name's *ends* are the declarations and the broken imports that it leads to. A broken import may
// stand for something real that isn't indexed. Its *origins* are what decides its spelling, which
// are the same, except that the way stops at an alias.

import ./project { BindingId }

pub data Meaning {
  // Whether there's any binding, even an import that goes round in a circle.
  is_offered: Bool = false,
  ends_at_target: Bool = false,
  other_ends: Others = :nothing,
  has_other_declaration: Bool = false,
  has_target_origin: Bool = false,
  has_other_origin: Bool = false,
}

pub type Others = nothing | one(BindingId) | many

pub inline fn Meaning.of_declaration(id: BindingId, target: BindingId) -> Meaning {
  Meaning { ..Meaning.of_end(id, target), has_other_declaration: id != target }
}

inline fn Meaning.of_end(id: BindingId, target: BindingId) -> Meaning {
  Meaning {
    is_offered: true,
    ends_at_target: id == target,
    other_ends: if id == target { :nothing } else { :one(id) },
    has_target_origin: id == target,
    has_other_origin: id != target,
  }
}

// Returns the meaning of an import's binding, if this is the meaning of what it asks for.
pub inline fn Meaning.through_import(
  self,
  id: BindingId,
  has_alias: Bool,
  target: BindingId,
) -> Meaning {
  if not @is_offered { return Meaning.of_end(id, target) }
  if not has_alias { return self }
  Meaning { ..self, has_target_origin: id == target, has_other_origin: id != target }
}

pub inline fn Meaning.joined(self, other: Meaning) -> Meaning {
  if not @is_offered { return other }
  if not other.is_offered { return self }

  other_ends: Others = if @other_ends == :nothing {
    other.other_ends
  } else if other.other_ends == :nothing or other.other_ends == @other_ends {
    @other_ends
  } else {
    :many
  }

  Meaning {
    is_offered: true,
    ends_at_target: @ends_at_target | other.ends_at_target,
    other_ends,
    has_other_declaration: @has_other_declaration | other.has_other_declaration,
    has_target_origin: @has_target_origin | other.has_target_origin,
    has_other_origin: @has_other_origin | other.has_other_origin,
  }
}
