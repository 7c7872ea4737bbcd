# Notes

## Open questions
None.

## Rules that must always hold
1. Jump-to-definition takes me to the nearest enclosing declaration.
2. When wildcard imports compete, I'm told that the name is ambiguous, and the index never picks one for me.
3. Circular imports never hang a lookup.
4. After any file is replaced or removed, every answer matches an index built from scratch, even for a lookup that failed before.
5. The uses of a symbol are exactly the names that lead to it, members included.
6. Deleting any of the imports that are called unused, one, some or all, never changes what a name means.
7. A re-export is never called unused, and nor is an open wildcard while a name that nothing supplies can see it.
8. A rename with no conflicts never changes what a name in an indexed file means, even a member, or a name that shares its span with another.
9. Repeating a report in its scope changes no answer.
10. A member whose qualifier means one module means just what importing its name from that file would, whatever the scopes around it declare.

## Other rules that a user would notice

### Names
- There's one namespace.
- A private name hides the same name in a wildcard that its file re-exports, but only inside that file. Importers get the wildcard's.
- Two module imports of one name compete even if they have the same path or the same span, and a module import isn't listed among its own uses.
- A member is marked as ambiguous only if it has several declarations itself, whatever its qualifier has.
- A named import that's broken or only goes round in a circle still binds its name, since it may be mended later. It hides outer declarations, even when it arrives through a wildcard, it's unused only if nothing uses its name, and its alias can capture other names or be shadowed in a rename. But a real declaration that competes with it wins a jump, and the name isn't called ambiguous.

### Spans that overlap
- A cursor picks the narrowest span, then a use before an import or a declaration, and then the use that was reported first. For that, a scope's qualified uses come after its plain ones, each followed by its members, and its module imports come after its other declarations. A jump follows just the report that the cursor picks.
- A word that's reported in several ways can be in a list more than once if the entries differ, as a use and an import do, or two conflicts with different meanings.

### Unused imports
- If several imports supply the same use, none of them is unused unless it's covered.
- If several imports share a span, it's reported once, and only if all of them are unused.
- A covered import isn't held back merely because its name would stop reaching a broken import, or would reach one that only goes round in a circle.

### Renames
- A rename from a name that comes through an alias renames the alias. Renaming a declaration leaves its aliases alone, even `x as x`. A rename can't start from a name that comes both through an alias and directly.
- A rename doesn't edit a name that may also mean something else, and reports a conflict there if its meaning would change. Giving a meaning to an unresolved name is a conflict too, since that may be a builtin.
- Renaming something to the name that it has needs no edits.

### Statistics
- `cache_stats` counts one search for all the lookups that start from one file, including whether its wildcard is open, and one more for each answer among rival exports. A name that no file exports fails without a search. Following an import to many bindings, for unused imports, adds to `bytes` but counts as no search.
