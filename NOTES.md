# Notes

## Open questions
- **Are two declarations of one name at one span the same, if only one is marked as exported?** They aren't alike in every field, so here they compete, and the name is ambiguous with one place given twice. The alternative is to count them as one exported declaration.

## Rules that must always hold
1. Jump-to-definition takes me to the nearest enclosing declaration.
2. When wildcard imports compete, I'm told that the name is ambiguous, and the index never picks one for me.
3. Circular imports never hang a lookup.
4. After any file is replaced or removed, every answer matches an index built from scratch, even for a lookup that failed before.
5. The uses of a symbol are exactly the names that lead to it.
6. Deleting the imports that are called unused never changes what a name means.
7. A rename with no conflicts never changes what a name means, even a name that shares its span with another.
8. An open wildcard is never called unused while a name that nothing supplies can see it.
9. Repeating a report in its scope changes no answer.

## Other rules that a user would notice
- There's one namespace, a module is a file, and there are no qualified names.
- An import counts as a declaration in its own scope, so a wildcard in an inner scope hides a declaration in an outer one.
- A private name hides the same name in a wildcard that its file re-exports, but only inside that file. Importers get the wildcard's.
- A real declaration wins a jump over a broken import that competes with it, and the name isn't called ambiguous.
- A named import that leads nowhere still hides outer declarations of its name, even when it arrives through a wildcard.
- Where spans overlap, a cursor picks the narrowest, and then a use before an import or a declaration. Of several uses, it picks the first that was reported. A jump from a word with several meanings follows the one report that the cursor picks.
- A word that's reported in several ways can be in a list more than once if the entries differ, as a use and an import do, or two conflicts with different meanings.
- A broken named import is reported as unused only if nothing uses its name.
- If several imports supply the same use, none of them is unused.
- If several imports share a span, it's reported once, and only if all of them are unused.
- A rename from a name that comes through an alias renames the alias. Renaming a declaration leaves its aliases alone, even `x as x`. A rename can't start from a name that comes both through an alias and directly.
- A rename doesn't edit a name that may also mean something else, and reports a conflict there if its meaning would change. Giving a meaning to an unresolved name is a conflict too, since that may be a builtin.
- An alias whose import is broken or circular still captures other names and can be shadowed, since the import may be mended later.
- Renaming something to the name that it has needs no edits.
- `cache_stats` counts one search for all the lookups that start from one file, including whether its wildcard is open, and one more for each answer among rival exports. A name that no file exports fails without a search.
