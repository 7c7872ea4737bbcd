# Reviews

## 2027-01-08, at 04d7d28
One bug, which is in speed. I found no answer that SPEC.md, README.md or NOTES.md rules out.

### What I tried
All of it went through the released Rust crate. The examples are in the toy language.
- The ticket's eight cases. They pass, and case 8 takes 31 ms.
- 2.5 million states of small random projects, against a model of my own, as files were replaced and
  removed. They had circles, aliases, members, shared spans, repeated reports, tiny caches, empty,
  long and non-ASCII names, and offsets near 2^32. Another 2,500 had up to 130 files, or up to 500
  reports in a file. Jumps, uses and unused imports all matched. Deleting the unused imports, or
  making a rename with no conflicts, never changed a jump. The plans that I sampled matched a fresh
  index's.
- A file with no scopes, the widest span, a backward span and a huge parent. Nothing panicked.
- Sixteen shapes of large project, timed at 2,000, and seven of them at 20,000.

### Bug 1: listing every file's unused imports takes minutes, where it took milliseconds
The file a is `pub def x pub def y`. For each i under n, there's a module m*i* and a small file u*i*.
The file pkg is `pub from a *`, and then `pub from m0 *`, `pub from m1 *` and so on. Ask for the unused
imports of each u*i* once.

| m*i* | u*i* | n | Before covered imports (f230fd1) | Now |
|-|-|-|-|-|
| `pub def Error` | `from pkg * from m7 Error Error y`, with i for 7 | 20,000 | 12 ms | 58 s |
| `pub from a x` | `from pkg * from a x x y` | 20,000 | 12 ms | 77 s |
| `pub from pkg x` | `from pkg * from pkg x x y` | 2,000 | 1 ms | 16 s |
| The same | The same | 5,000 | 3 ms | 113 s |

**What's right:** seconds at most. Each file has just one wildcard and one named import, and all of
them ask one unchanged package about one name. README.md says that covering "adds about 1 µs in a file
that has a wildcard beside a named import", and the ticket wants keystrokes to keep their speed. The
quadratic jobs that README.md lists for covering are about thousands of imports in one file. The first
two rows are ordinary layouts: each module has its own `Error`, or passes on a shared name.

**What it did:** each row gives the right number of unused imports, but the total time is quadratic.
Asking again about one unchanged file takes 3 ms in the first row and 6 ms in the second, from 1 µs.
With the third row's files and n = 20,000, one file takes 91 ms, which would make half an hour for all.

### For the owner to decide
I saw each of these. They follow the rules as written, but could hurt a user. File a is as above.
1. **An import that settles a rivalry with an outside library is called unused.** b is
   `pub from numpy x pub def z`, and numpy isn't indexed. In `from a * from b * from a x x y z`, the
   imported `x` is reported, though the index knows that b offers an `x` too. Once it's deleted, the
   real program has two rivals for `x`. A jump still finds a's alone, but renaming that now has an
   `Ambiguous` conflict at the use, where it had none. Does rule 6 cover this? No note names this case.
2. **Deleting an unused import may break code that has an open wildcard.** In
   `from a * from numpy * from a x x y zeros`, the imported `x` is reported. In
   `def x { from numpy * x }`, the wildcard is. If numpy has an `x`, deleting either changes the program.
3. **Deleting just one unused import can break a file.** If b exports its own `x`, then
   `from a * from b * from a x x y` reports b's wildcard and the `x`. Deleting only the `x`, as an
   editor's quick fix would, leaves it ambiguous. Nothing in the answer says that the two go together.
4. **The ticket's own story can get the opposite answer.** Add `from a *` to `from a x from a y x y`,
   and just the new wildcard is reported, and neither of the imports that it covers.
5. **Two kinds of rename break code with no conflict.** One edits a span inside another name, as the `x`
   of `get_x`. The other edits a word that's both a path and a name, as in `import a`.
6. **A rename's plan can fill memory.** Say that pkg re-exports a and 2,000 modules that each declare
   `x`, and 2,000 files are `from pkg * x`. Renaming a's `x` takes 525 MB, since each conflict lists
   every rival.
7. **README.md's list of quadratic jobs lacks three more.** At 20,000:
   - Unused imports take 9 s, from 0.6 ms before covering, in a file with that many covered imports
     and one wildcard. Each name's module has a wildcard re-export, and one more file of the package
     re-exports all the names one by one.
   - They take 5 s, as they did before, in a file with that many wildcards that each supply one used
     name, if another file re-exports those names.
   - A rename to `z` takes 2 s in a file with that many nested `let`s, whose locals have a field `z`.

### What's called proved
README.md said that the nearest declaration wins unless a *nearer* import has the name. The law also
needs its own scope to have no other declaration or named import of it. The law about rival wildcards
is only for those of one scope, and for declarations that no named re-export passes on. Which names an
outline exports was missing from what's only tested. I corrected those, and made that section plainer.

## 2027-01-08, a second review, at 66a848d
Two more bugs, in memory and speed. I found no wrong answer. The code hasn't changed since the review
above, so its bug is still open, and the numbers go on from it.

### What I tried
All of it went through the released Rust crate.
- Real code: 4,088 Python modules, put into the toy language, with 1.8 million names. For each of the
  388,216 declarations, the list of uses was just the names that jump to it, in order and with the
  right marks. That still held after files had been replaced, removed and put back.
- 2,284 renames in that code, each carried out. The 943 with no conflicts changed none of the jumps
  that I checked, which were all those in the edited files and up to 3,000 of each of the two names.
  Renaming back gave the same edits. In the rest, each `would_mean` matched a jump after the edits.
- Two million rounds of new paths and names in one index, with refused calls among them. Then four
  threads at a time on one `Mutex`, 40,000 in all with 64 KiB stacks, and four indexes at once that
  another thread dropped. The answers that I checked were right, and memory didn't keep growing.
- README.md's two examples and the demo, which work. A million nested scopes, and a dozen more shapes
  of large project, mostly for members, renames and removal.

### Bug 2: listing one use of a function takes gigabytes, if many types have a method of its name
The file util is `pub def parse parse`, and nothing imports it. For each i under n, the module m*i* is
`pub def T7 from lib T8 T8.parse`, with i for 7 and (i + 1) mod n for 8. There are two layouts, and
neither has a circle of re-exports:
- **Folders.** Each of d0, d1 and so on re-exports the next few modules, as in
  `pub from m0 * pub from m1 *`. The file lib re-exports every d*j* in the same way.
- **Flat.** lib re-exports every module itself. Each module also has `pub from common *`, and common is
  `pub def log`.

Call `uses_at("util", 8)`, and then `rename_at("util", 8, "fresh")`. The memory is the program's peak.

| Layout | n | All uses | The rename |
|-|-|-|-|
| Folders of 100 | 20,000 | 0.9 s, 350 MiB | 2 s, 700 MiB |
| Folders of 10 | 20,000 | 13 s, 3.4 GiB | 24 s, 6.8 GiB |
| The same, with three such types in each module, used through `from lib *` | 20,000 | 39 s, 9.5 GiB | I stopped it at 12 GiB |
| Flat | 5,000 | 6 s, 2.0 GiB | 16 s, 4.1 GiB |
| Flat | 20,000 | I stopped it at 12 GiB, after 59 s | Not reached |

**What's right:** one use, and two edits with no conflicts, in about a second at most and in memory
near the project's size. These projects load in under 20 MiB. In the second and last rows, jumping from
all 20,000 members, one by one, takes 25 ms in all. The input is ordinary: an index file in each folder,
and calls such as `Type.parse` or `Type.new`. README.md gives 12 ms for the slowest list of uses on
20,000 files with members, and a peak of 116 MB. Its quadratic jobs about members need thousands of
them in one file or one name, or an ambiguous qualifier, and none warns of memory.

**What it did:** the calls that finished were right, but took the time and memory above, which could
get an editor's server killed. Renaming an unrelated export *to* `parse` costs as much: 29 s and 6.8 GiB
in folders of 10. The uses of an export whose name no member has take 60 µs.

### Bug 3: a rename with two edits takes a minute, if many modules pass on the new name from outside
For each i under 20,000, m*i* is `pub from typing List`, as any Python import is, and typing isn't
indexed. lib re-exports every m*i* by a wildcard. Each u*i* is `from lib *` and then 50 uses of `List`.
The file b is `pub def q q`, and nothing imports it. Call `rename_at("b", 8, "List")`.

**What's right:** two edits and no conflicts, in about a second at most. README.md's nearest quadratic
job needs a name that's ambiguous in a circle of re-exports. Here there's no circle, and `List` has no
declaration at all.

**What it did:** it gave that plan after 61 s, or 15 s with 10 uses in each file. Renaming to `fresh`
takes 0.1 ms. It's as slow for each use if the modules declare the name themselves.

### For the owner to decide
I saw each of these. They follow the rules as written, but could hurt a user.
1. **A rename can break a package's exports with no conflict.** a is `pub def x`, b is `pub def y`, and
   pkg is `pub from a * pub from b *`. Renaming `x` to `y` has no conflict while no indexed file asks
   pkg for either. Afterward, `from pkg y` is ambiguous for the package's outside users. If pkg declares
   its own `y` instead, a's symbol just drops out of the package.
2. **A `pub` import in an inner scope is called unused.** In `def inner { pub from a x } inner.x`, which
   is how an inline module of Rust's would be reported, the imported `x` is listed. Only facts.stet says
   that a re-export has to be at the top level.
3. **Renaming a method leaves its callers behind, with no conflict.** In `C.f def C { pub def f }`,
   renaming the declared `f` edits just that word. The plan doesn't mention unresolved members that have
   the old name.
4. **README.md's list of quadratic jobs lacks three more.** At 20,000:
   - Removing that many files takes 3 s, if they all export the same 100 names. Loading them takes 0.2 s.
   - Asking for each module's unused imports as it's loaded takes 7 s in all, if each has a wildcard of
     its package and a wildcard re-export of its own.
   - Renaming a local to `x` takes 3 s, if its file declares and uses `x` that many times at the top.
