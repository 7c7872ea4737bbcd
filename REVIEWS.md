# Reviews

## 2027-01-08, at 04d7d28
One bug, which is in speed. I found no answer that SPEC.md, README.md or NOTES.md rules out.

### What I tried
All of it went through the released Rust crate. The examples are in the toy language.
- The ticket's eight cases. They pass, and case 8 takes 31 ms.
- 2.5 million states of small random projects, against a model of my own, as files were replaced and
  removed. They had circles, aliases, members, shared spans, repeated reports, tiny caches, empty,
  long and non-ASCII names, and offsets near 2^32. Another 2,500 had up to 130 files, or up to 500
  reports in a file. Jumps, uses and unused imports all matched. Deleting the unused imports, or
  making a rename with no conflicts, never changed a jump. The plans that I sampled matched a fresh
  index's.
- A file with no scopes, the widest span, a backward span and a huge parent. Nothing panicked.
- Sixteen shapes of large project, timed at 2,000, and seven of them at 20,000.

### Bug 1: listing every file's unused imports takes minutes, where it took milliseconds
The file a is `pub def x pub def y`. For each i under n, there's a module m*i* and a small file u*i*.
The file pkg is `pub from a *`, and then `pub from m0 *`, `pub from m1 *` and so on. Ask for the unused
imports of each u*i* once.

| m*i* | u*i* | n | Before covered imports (f230fd1) | Now |
|-|-|-|-|-|
| `pub def Error` | `from pkg * from m7 Error Error y`, with i for 7 | 20,000 | 12 ms | 58 s |
| `pub from a x` | `from pkg * from a x x y` | 20,000 | 12 ms | 77 s |
| `pub from pkg x` | `from pkg * from pkg x x y` | 2,000 | 1 ms | 16 s |
| The same | The same | 5,000 | 3 ms | 113 s |

**What's right:** seconds at most. Each file has just one wildcard and one named import, and all of
them ask one unchanged package about one name. README.md says that covering "adds about 1 µs in a file
that has a wildcard beside a named import", and the ticket wants keystrokes to keep their speed. The
quadratic jobs that README.md lists for covering are about thousands of imports in one file. The first
two rows are ordinary layouts: each module has its own `Error`, or passes on a shared name.

**What it did:** each row gives the right number of unused imports, but the total time is quadratic.
Asking again about one unchanged file takes 3 ms in the first row and 6 ms in the second, from 1 µs.
With the third row's files and n = 20,000, one file takes 91 ms, which would make half an hour for all.

### For the owner to decide
I saw each of these. They follow the rules as written, but could hurt a user. File a is as above.
1. **An import that settles a rivalry with an outside library is called unused.** b is
   `pub from numpy x pub def z`, and numpy isn't indexed. In `from a * from b * from a x x y z`, the
   imported `x` is reported, though the index knows that b offers an `x` too. Once it's deleted, the
   real program has two rivals for `x`. A jump still finds a's alone, but renaming that now has an
   `Ambiguous` conflict at the use, where it had none. Does rule 6 cover this? No note names this case.
2. **Deleting an unused import may break code that has an open wildcard.** In
   `from a * from numpy * from a x x y zeros`, the imported `x` is reported. In
   `def x { from numpy * x }`, the wildcard is. If numpy has an `x`, deleting either changes the program.
3. **Deleting just one unused import can break a file.** If b exports its own `x`, then
   `from a * from b * from a x x y` reports b's wildcard and the `x`. Deleting only the `x`, as an
   editor's quick fix would, leaves it ambiguous. Nothing in the answer says that the two go together.
4. **The ticket's own story can get the opposite answer.** Add `from a *` to `from a x from a y x y`,
   and just the new wildcard is reported, and neither of the imports that it covers.
5. **Two kinds of rename break code with no conflict.** One edits a span inside another name, as the `x`
   of `get_x`. The other edits a word that's both a path and a name, as in `import a`.
6. **A rename's plan can fill memory.** Say that pkg re-exports a and 2,000 modules that each declare
   `x`, and 2,000 files are `from pkg * x`. Renaming a's `x` takes 525 MB, since each conflict lists
   every rival.
7. **README.md's list of quadratic jobs lacks three more.** At 20,000:
   - Unused imports take 9 s, from 0.6 ms before covering, in a file with that many covered imports
     and one wildcard. Each name's module has a wildcard re-export, and one more file of the package
     re-exports all the names one by one.
   - They take 5 s, as they did before, in a file with that many wildcards that each supply one used
     name, if another file re-exports those names.
   - A rename to `z` takes 2 s in a file with that many nested `let`s, whose locals have a field `z`.

### What's called proved
README.md said that the nearest declaration wins unless a *nearer* import has the name. The law also
needs its own scope to have no other declaration or named import of it. The law about rival wildcards
is only for those of one scope, and for declarations that no named re-export passes on. Which names an
outline exports was missing from what's only tested. I corrected those, and made that section plainer.
