# Notes

## Open questions
- **Does a broken import compete with a real declaration?** Here the declaration is the answer, with no warning, though the import may be of something real that isn't indexed. The alternative is to report the name as ambiguous.
- **Are two declarations of one name at one span the same, if only one is marked as exported?** They aren't alike in every field, so here they compete, and the name is ambiguous with one place given twice. The alternative is to count them as one exported declaration.
- **Does a wildcard import in an inner scope hide a declaration in an outer one?** The spec says that the nearest enclosing declaration wins, and doesn't rank imports. Here an import counts as a declaration in its own scope, so it does, as in Rust.
- **Does a private name hide the same name in a wildcard that the file re-exports?** Here it does only inside that file, as in JavaScript. In Rust it would hide it from importers too.
- **Does each lookup need a record of its own?** The spec says to remember which lookups depended on which files, including those that failed. Here all the lookups that start from one file share one record of those files, and a name that no file exports fails without a search. So `cache_stats` counts one search for them all, and one more for each answer among rival exports.
- **Which language is indexed?** The spec doesn't say, so there's one namespace, a module is a file, and there are no qualified names.

## Rules that must always hold
1. Jump-to-definition takes me to the nearest enclosing declaration.
2. When wildcard imports compete, I'm told that the name is ambiguous, and the index never picks one for me.
3. Circular imports never hang a lookup.
4. After any file is replaced or removed, every answer matches an index built from scratch, even for a lookup that failed before.
5. The uses of a symbol are exactly the names that lead to it.
6. Deleting the imports that are called unused never changes what a name means.
7. A rename with no conflicts never changes what a name means, even a name that shares its span with another.
8. An open wildcard is never called unused while a name that nothing supplies can see it.
9. Repeating a report in its scope changes no answer.

## Other rules that a user would notice
- A named import that leads nowhere still hides outer declarations of its name, even when it arrives through a wildcard.
- Where spans overlap, a cursor picks the narrowest, and then a use before an import or a declaration.
- A broken named import is reported as unused only if nothing uses its name.
- If several imports supply the same use, none of them is unused.
- If several imports share a span, it's reported once, and only if all of them are unused.
- A rename from a name that comes through an alias renames the alias. Renaming a declaration leaves its aliases alone, even `x as x`. A rename can't start from a name that comes both through an alias and directly.
- A rename doesn't edit a name that may also mean something else, and reports a conflict there if its meaning would change. Giving a meaning to an unresolved name is a conflict too, since that may be a builtin.
- An alias whose import is broken or circular still captures other names and can be shadowed, since the import may be mended later.
- Renaming something to the name that it has needs no edits.
