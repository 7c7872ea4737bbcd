# Live Symbol Scope Index

A library for an editor server in Rust. You parse files and report their scopes, declarations,
imports and uses, including qualified names such as `shapes.area`. It answers jump-to-definition, all
uses, unused imports and rename conflicts, and keeps those answers current as files are replaced and
removed.

## Build and run

    stet release scopeindex.stet --lib rust -o dist/rust
    cargo run --offline --manifest-path hosts/rust/Cargo.toml

The first line writes the crate. The second plays a short session in the small editor server in
hosts/rust, which has a parser for a toy language. In your own program, depend on
`stet_scopeindex = { path = "dist/rust" }`:

```rust
use stet_scopeindex::*;

fn main() -> Result<(), Box<dyn std::error::Error>> {
    let span = |start, end| Span { start, end };
    let mut index = Index::new()?;

    // main is `use shapes::*; area()`.
    let mut top = Scope::with_defaults();
    top.wildcards.push(Wildcard { path: "shapes".into(), span: span(12, 13), is_exported: false });
    top.uses.push(Use { name: "area".into(), span: span(15, 19) });
    index.set_file("main", &[top])?;
    assert_eq!(index.definition_at("main", 16)?, Resolution::Unresolved);

    // shapes is `pub fn area() {}`.
    let mut top = Scope::with_defaults();
    top.declarations.push(Declaration { name: "area".into(), span: span(7, 11), is_exported: true });
    index.set_file("shapes", &[top])?;
    let area = Location { path: "shapes".into(), span: span(7, 11) };
    assert_eq!(index.definition_at("main", 16)?, Resolution::Found(area));

    let plan = index.rename_at("main", 16, "size")?;
    assert!(plan.edits.len() == 2 && plan.conflicts.is_empty());
    Ok(())
}
```

| Call | What it does |
|-|-|
| `set_file(path, scopes)` | Adds or replaces a file. Scope 0 is its top level, and each other scope names an earlier one as its parent |
| `remove_file(path)` | Removes a file |
| `definition_at(path, offset)` | Returns `Found`, `Ambiguous` with all the candidates, or `Unresolved` |
| `uses_at(path, offset)` | Lists the symbol's uses, members and imports, through aliases too, and marks the ambiguous ones |
| `unused_imports(path)` | Lists the imports that no use needs, and those that a wildcard covers. A re-export is never unused |
| `rename_at(path, offset, new_name)` | Returns the edits and conflicts of renaming a declaration or an alias. You make the edits |
| `Index::with_cache_limit(bytes)`, `cache_stats()` | Limit and watch the memory for remembered lookups, which is up to about 256 MiB by default. The limit can't be over 2^56 |

facts.stet describes what you pass, and answers.stet what you get, as does the crate's `cargo doc`.
A question takes `&mut self`, since it may remember a lookup, so share an index by a `Mutex`.

## How names resolve

- The nearest scope that has the name decides. In one scope, declarations and named imports come
  before wildcards. If that leaves different declarations, the name is ambiguous.
- A declaration is visible in all of its scope, so open a new scope at each `let`.
- Another file can import what's exported at the top level. A file's own export hides the same name
  in the wildcards that it re-exports.
- Paths and names are compared byte for byte. It's up to you to turn a module's name into its path,
  and to check that a new name is an identifier.

A wildcard is *open* if its file isn't in the index, or that file's wildcard re-exports lead, at any
depth, to one that isn't. An empty file is in the index. An open wildcard isn't called unused while a
use in its scope, or inside it, gets its name from no declaration, named import or wildcard. Such a
use stays unresolved. The index can't know what a missing file exports, so a builtin keeps an open
wildcard, and a name that's found elsewhere doesn't, even if the missing file really supplies it.

A report of any kind that's repeated in one scope counts once. So do reports that differ only in being
exported, and that one is exported. No list of uses or of conflicts has the same entry twice, even from
different scopes. Declarations at different spans still compete.

A macro may make several names from one word. If a rename edits a span at which the file also reports
a different name, as a declaration, an imported name, an alias, a use or a member, it has an
`Ambiguous` conflict there. Its `would_mean` is what that name would mean if it kept its spelling. Only
equal spans count, so there's no warning about a name that merely overlaps an edit.

The index remembers which files each lookup of an imported name depends on, including missing files,
and whether or not it finds anything. Those are the files that the wildcard re-exports lead to, so
they're remembered once for all the names that are imported from one file. They're searched again
only when they're next needed and one of them has changed its wildcard re-exports. A table of who
exports each name settles the rest, so a failed lookup succeeds as soon as its name is exported.
Where rivals export one name, the answer is remembered too, until they change. For unused imports,
so is all that an import leads to, if that's over 32 bindings. That lasts until any file changes its
wildcard re-exports, or its exports of a name on the way. Typing in a function's body disturbs none
of this.

## Covered imports

A named import is *covered* if it has no alias, a jump from it finds exactly one declaration, and its
own scope has a wildcard from whose file the same name would find that declaration and no other. The
two needn't name the same file. A covered import is reported as unused even if its name is used,
unless it's a re-export or shares its span with an import that's needed. A module import is never
covered. Jumps, uses and renames treat a covered import as they do any other.

You can delete any one of a file's unused imports, any few, or all, and no name changes its meaning.
So a covered import is held back if deleting it, alone or with any others that would be reported,
would make its name, looked up from its scope, lose that declaration, gain another, or reach a
*broken* named import that it doesn't reach now. That's one whose file isn't in the index, or doesn't
offer the name. All such are held back at once. **An open wildcard holds nothing back,** since nobody
can know what it offers. So if its missing file really has the name too, deleting the import gives
the real program a rival.

Say that a exports `x` and `y`, b exports `z` and an `x` of its own, c is `pub from ext x pub def z`,
and ext isn't in the index:

| The file, in the toy language | What's unused |
|-|-|
| `from a * from a x x y` | The imported `x` |
| `from a * from a x x` | Just the wildcard, since `x` needs one of the two |
| `from a * from b * from a x x y z` | Nothing, since `x` would become ambiguous |
| `from a * from a x def x x y` | Nothing, since `x` would mean the declaration alone |
| `from a * from b * from a x x y` | Just b's wildcard. Once that's gone, the imported `x` is |
| `from a * from c * from a x x y z` | Nothing, since `x` would reach c's broken import |
| `from a * from ext * from a x x y zeros` | The imported `x`, whatever ext really exports |

## Qualified names

Report `import shapes as s` in a scope's `module_imports`, and `s.area` in its `qualified_uses`. This
goes on from the example above:

```rust
// report is `import shapes as s; s.area()`.
let mut top = Scope::with_defaults();
top.module_imports.push(ModuleImport {
    path: "shapes".into(),
    name: "s".into(),
    span: span(17, 18),
    is_exported: false,
});
let members = vec![Member { name: "area".into(), span: span(22, 26) }];
top.qualified_uses.push(QualifiedUse { name: "s".into(), span: span(20, 21), members });
index.set_file("report", &[top])?;

assert_eq!(index.definition_at("report", 22)?, index.definition_at("main", 16)?);
assert_eq!(index.rename_at("report", 22, "size")?.edits.len(), 3);
```

- A module import is a declaration of its name, even if its file isn't in the index, so a jump stops
  there. It's judged unused as a named import is, and is reported at its name's span.
- The first name of a qualified use is an ordinary use, and is the only one that can keep an import.
  Any number of members can follow it, and each one's *qualifier* is the name just before it.
- A member means all that importing its name would, from the file of each module import that a jump
  from its qualifier finds. It never looks in the scopes around it, so a field is unresolved.
- Members are listed and renamed as uses are. If a rename would change what a qualifier means, the
  conflict is at the qualifier, or at the import that it comes through. A member after it has one too
  only if it has the new name or stands for the renamed symbol, and its meaning would change.
- **A rename never changes a path.** Where one word is both the path and the name, as in
  `import shapes`, the plan has an edit at that word. It's for your editor to write an alias there,
  such as `import shapes as figures`.

## Speed

hosts/rust/examples/day plays an editor's working day, on 20,000 files with 6 million uses:

    cargo run --offline --release --manifest-path hosts/rust/Cargo.toml --example day

These times are for the index's calls alone, on one thread. They vary by about a fifth from run to run.

| Job | Time | Before tuning | With members |
|-|-|-|-|
| Load everything | 0.26 s | 1.0 s | 0.33 s |
| Every file's unused imports | 37 ms | 87 s | 26 ms |
| A keystroke: replace the file, jump, and list its unused imports | 9 µs | 700 µs | 11 µs |
| All uses of an ordinary export, and of one that most files use | 40 µs, 10 ms | 2.4 ms, 54 ms | 35 µs, 12 ms |
| Rename a local, an ordinary export, and one that most files use | 20 µs, 1.7 ms, 16 ms | 1.1 ms, 33 ms, 290 ms | 26 µs, 12 ms, 30 ms |
| A switch of branch, with 1,000 files | 12 ms | 43 ms | 15 ms |
| The whole day, with 5,000 keystrokes | 0.54 s | 94 s | 0.82 s |
| The program's peak memory | 114 MB | 970 MB | 116 MB |

The ordinary export's rename is an average. Most of it comes from renames to a builtin's name, which
have to check every file that uses the builtin.

The last column is for `--example day members`. There five imports in six are of whole modules, whose
names are written as members, and one use of a local in four has a field. A rename to a name that
fields have has to check what each of their qualifiers means. In a name with 10,000 members, a jump,
all uses and a rename each take 1 to 4 ms.

hosts/rust/examples/scale.rs times unusual projects. In a circle of 20,000 re-exports, a jump takes
about 1 ms, all uses 10 ms and a rename 15 ms. Of the jobs that are timed, two are slower than they
were before tuning: loading one file with 200,000 nested scopes (60 ms, from 46), and making an index
of two tiny files and asking it each question (7 µs, from 6).

Unused imports take 0.5 ms in a file of 4,000 nested scopes that each have a wildcard and an
unresolved name (75 ms before tuning), and the gate fails if that gets far slower than loading the
file. If unrelated files export those names, the time is still quadratic in the depth: 20 ms there.

In a package that re-exports 20,000 modules, which each re-export a name from the package, a jump,
all uses and a rename each take under 25 ms. The gate compares those with loading too. It does
the same for unused imports behind an open prelude of 20,000 modules, and for a rename of 20,000 words
that each have a second name.

Looking for covered imports leaves the working day's time as it was. It adds about 1 µs in a file that
has a wildcard beside a named import, and a file with 20,000 covered imports takes 30 ms.

hosts/rust/examples/packages.rs times packages of up to 20,000 modules, laid out in several ways. The
gate fails if a job takes ten times as long as loading did.

| In a package of 20,000 modules | Time |
|-|-|
| All uses of a name that each module has as a member of a different type, and its rename | 30 ms, 60 ms |
| Unused imports of 20,000 files, if each module exports the name that they import | 45 ms in all |
| A rename to a name that each module exports, and that 20,000 files use 50 times each | 40 ms |

The first row's rename needs up to 40 MB while it runs, in a program that has 25 MB before it.

A few jobs take quadratic time in unusual projects:

| Job | With 2,000 | With 20,000 |
|-|-|-|
| A rename, if the old or the new name is ambiguous in every file of a circle of re-exports | 0.1 s | 10 s |
| Every file's unused imports, if each gets to one huge prelude by way of a different file | 45 ms | 5 s |
| All uses of a symbol that has that many different aliases in one file's inner scopes | 2 ms | 0.1 s |
| A rename whose edits share spans with that many different names, each from its own inner scope | 2 ms | 0.1 s |
| All uses or a rename, if one file has the name as a member of that many different qualifiers | 3 ms | 0.2 s |
| The same for that many names like `m.n.x`, if `m` is ambiguous among as many module imports | 70 ms | 7 s |
| A jump from a name with that many members, if each comes through as many named re-exports | 0.2 s | 24 s |
| All uses and a rename, if each file of a circle of re-exports gets a different qualifier from far round it | 50 ms | 2 s, 250 MB |
| Every file's unused imports, if each imports a different name that two files of one huge package export, and one has wildcard re-exports | 50 ms | 7 s |
| Unused imports, if that many named imports are beside or inside as many wildcards of files with wildcard re-exports | 80 ms | 11 s |
| The same if that many wildcards with an ambiguous name each lead through as many named re-exports | 40 ms | 5 s |

A new index asks the system for 32 random bytes, so that nobody can slow it down with names whose
hashes collide. No answer depends on them.

## What's proved and what's tested

The index packs each file that you give it into an *outline*. The proofs are about the code that
ships, but they start from those outlines, and from the name that the cursor has picked. They hold
after any edits, whatever is remembered, and even if hashes collide.

| Proved | Where it's claimed |
|-|-|
| A jump from any name or member gives just the declarations that the rules in index/rules.stet do, and is ambiguous just if there are several. | `Index.definition_at` |
| The nearest enclosing declaration wins, unless a nearer import has the name, or its own scope has another declaration or named import of it. | index/laws.stet |
| If a use gets its name from one scope's wildcards, and they offer different declarations, it's ambiguous. This law leaves out declarations that come by a named re-export, though the first row covers them. | index/laws.stet |
| A member whose qualifier means one module means just what an import of its name from that file does. | index/laws.stet |
| A lookup through wildcards finds exactly the files that supply the name, so it's never stale. | `Lookups.suppliers` |
| A wildcard is taken to be open just if it leads to a missing file, however files have come and gone. Which open wildcards are then kept is only tested. | `Lookups.is_open` |
| Looking up one import makes at most two searches of the re-exports, and neither reads a file's wildcards twice. The time for a whole question, which may look up many imports, is only tested. | `Sweep`, `Lookups.suppliers` |
| The index's records of who exports each name, and who re-exports each file, agree with the outlines. | `Project` |
| A jump, a list of uses and a rename all end, even in circles of wildcards, named imports or modules. | scopeindex.stet |
| A name's list of uses is refused just if it has no declaration or several. The same goes for a rename, where an alias counts as a declaration. Neither changes the outlines. | `Index.uses_at`, `Index.rename_at` |
| Each entry in a list of uses jumps to the symbol, and is marked ambiguous just if that jump finds something else too. † | `Index.uses_at` |
| At each name that it looks at, the search for uses finds the symbol just if a jump would. † | `Survey.read` |
| The filter by which uses and renames skip files never skips one in which the name leads to another file. | index/laws.stet, `Mentions.files` |
| Repeats of a declaration, module import or named import in one scope are dropped, exported or not. That nothing else is dropped is only tested. | `Project.set`, index/repeats.stet |
| `set_file` fails with `BadParent` just if some scope's parent is wrong, and then changes nothing. | `Index.set_file` |

† These two are only tested for a member that comes after a name which may mean modules of different
files, as `open` does in `sys.open` if `sys` may be unix or win. The same goes for a listed use that
shares its span with such a member.

The rest is only tested: by examples, against a separate plain model over random edits, against the
index as it was before tuning, which is kept in plain/, and at the sizes where the code changes course.
- That the outlines have just the files, scopes, names, spans, imports, exports and qualifiers that
  you last gave, that names and paths are matched by their spelling, and that a cursor picks the right
  name.
- That a list of uses leaves nothing out. Finding a name's places in each file, following its aliases
  and gathering the list have no such proof.
- A rename's edits and conflicts, for members too. The tests carry out the renames that have no
  conflicts, and check that no meaning changes.
- Unused imports, including which are covered or held back, that what's remembered for them is never
  stale, and that finding them ends. The tests delete them, one, some or all, and check that no
  meaning changes and no name reaches a new broken import.
- That repeating a report changes no answer, and that no list has the same entry twice.
- That all four answers match an index built from scratch, in the same order, and that adding or
  removing a file ends.

Checked at run time: a span that ends before it starts is refused. No proof says that a call never
panics. Many of the index's own array accesses are checked as it runs, so a bug there would return an
error and may close the index, which you'd then have to load again. So would a file whose different
names add up to 4 GiB.
