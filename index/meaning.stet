// A summary of where a name leads, as it concerns one target. A full list for each link could take
// quadratic memory.
//
// A name's *ends* are the declarations and the broken imports that it leads to, as in ends.stet.
// Its *origins* are what decides its spelling, which are the same, except that the way stops at an
// alias.

import ./paths { FileId }
import ./project { BindingId }
import ./truth { Fact }

pub type Meaning {
  // Whether there's any binding, even an import that goes round in a circle.
  pub readonly is_offered: Bool = false,
  pub readonly ends_at_target: Bool = false,
  pub readonly other_ends: Tally<BindingId> = :nothing,
  pub readonly has_other_declaration: Bool = false,
  pub readonly has_target_origin: Bool = false,
  pub readonly has_other_origin: Bool = false,
  // The files of the module imports among its ends, whether or not one is the target.
  pub readonly modules: Tally<FileId> = :nothing,
}
  claim @is_offered
    or not (@ends_at_target
      or @other_ends != :nothing
      or @has_other_declaration
      or @has_target_origin
      or @has_other_origin
      or @modules != :nothing)

pub type Tally<T: Plain + Equal> = nothing | one(T) | many

inline fn Tally.joined(self, other: Tally<T>) -> Tally<T> {
  if self == :nothing { return other }
  if other == :nothing or other == self { self } else { :many }
}

// Returns the meaning of a name that isn't offered.
pub inline fn Meaning.new() -> Meaning { Meaning {} }

pub inline fn Meaning.without_ends(self) -> Meaning { Meaning { is_offered: @is_offered } }

pub spec fn Meaning.says(self, fact: Fact) -> Bool {
  match fact {
    :offered => @is_offered
    :target => @ends_at_target
    :other_declaration => @has_other_declaration
    :module_besides(other) => @modules == :many or (@modules is :one(file) and file != other)
  }
}

// How many more times it could grow.
pub spec fn Meaning.room(self) -> Int {
  claim result >= 0

  Int(not @is_offered)
    + Int(not @ends_at_target)
    + Int(@other_ends == :nothing)
    + Int(@other_ends != :many)
    + Int(not @has_other_declaration)
    + Int(not @has_target_origin)
    + Int(not @has_other_origin)
    + Int(@modules == :nothing)
    + Int(@modules != :many)
}

pub inline fn Meaning.of_declaration(
  id: BindingId,
  module_file: FileId?,
  target: BindingId,
) -> Meaning {
  modules: Tally<FileId> = if module_file is some(file) { :one(file) } else { :nothing }
  Meaning { ..Meaning.of_end(id, target), has_other_declaration: id != target, modules }
}

inline fn Meaning.of_end(id: BindingId, target: BindingId) -> Meaning {
  Meaning {
    is_offered: true,
    ends_at_target: id == target,
    other_ends: if id == target { :nothing } else { :one(id) },
    has_target_origin: id == target,
    has_other_origin: id != target,
  }
}

// Returns the meaning of an import's binding, if this is the meaning of what it asks for.
pub inline fn Meaning.through_import(
  self,
  id: BindingId,
  has_alias: Bool,
  target: BindingId,
) -> Meaning {
  if not @is_offered { return Meaning.of_end(id, target) }
  if not has_alias { return self }
  Meaning { ..self, has_target_origin: id == target, has_other_origin: id != target }
}

pub inline fn Meaning.joined(self, other: Meaning) -> Meaning {
  claim result == self or result.room() < @room()
  claim every fact: Fact { result.says(fact) == (@says(fact) or other.says(fact)) }

  if not @is_offered { return other }
  if not other.is_offered { return self }

  Meaning {
    is_offered: true,
    ends_at_target: @ends_at_target | other.ends_at_target,
    other_ends: @other_ends.joined(other.other_ends),
    has_other_declaration: @has_other_declaration | other.has_other_declaration,
    has_target_origin: @has_target_origin | other.has_target_origin,
    has_other_origin: @has_other_origin | other.has_other_origin,
    modules: @modules.joined(other.modules),
  }
}
