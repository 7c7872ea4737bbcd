# Live Symbol Scope Index

This library tells an editor what the names in a project mean, and keeps up as people type. It's
written in Stet, for an editor server in Rust to call.

Your server parses each file, and reports its scopes, declarations, imports and uses. The index can
then find a name's definition, list a symbol's uses, list a file's unused imports, and plan a rename,
with a warning wherever that would change what a name means. Its answers stay current as you replace
and remove files. It never reads or writes a file itself.

## Build and run

Run these commands in this folder. The first writes the Rust crate, and takes several minutes the first
time, because it also runs the proofs and the tests. Write `build` in place of `release` to skip them.
The second plays a short session in the small editor server in hosts/rust, and prints what
hosts/rust/demo.txt shows.

```sh
stet release scopeindex.stet --lib rust -o dist/rust
cargo run --offline --manifest-path hosts/rust/Cargo.toml
```

To use the crate in your own program, add `stet_scopeindex = { path = "dist/rust" }` to your
dependencies, with the path from your Cargo.toml. This whole program reports two files, and then asks
each of the four questions:

```rust
use stet_scopeindex::*;

fn main() -> Result<(), Box<dyn std::error::Error>> {
    let span = |start, end| Span { start, end };
    let mut index = Index::new()?;

    // The file main is `use shapes::*; area()`. Nothing declares `area` yet.
    let mut top = Scope::with_defaults();
    top.wildcards.push(Wildcard { path: "shapes".into(), span: span(12, 13), is_exported: false });
    top.uses.push(Use { name: "area".into(), span: span(15, 19) });
    index.set_file("main", &[top])?;
    assert_eq!(index.definition_at("main", 16)?, Resolution::Unresolved);

    // The file shapes is `pub fn area() {}`. Now the same jump finds it.
    let mut top = Scope::with_defaults();
    top.declarations.push(Declaration { name: "area".into(), span: span(7, 11), is_exported: true });
    index.set_file("shapes", &[top])?;
    let area = Location { path: "shapes".into(), span: span(7, 11) };
    assert_eq!(index.definition_at("main", 16)?, Resolution::Found(area));

    assert_eq!(index.uses_at("shapes", 7)?.len(), 1);
    assert!(index.unused_imports("main")?.is_empty());
    let plan = index.rename_at("main", 16, "size")?;
    assert!(plan.edits.len() == 2 && plan.conflicts.is_empty());
    Ok(())
}
```

| Call | What it does |
|-|-|
| `set_file(path, scopes)` | It adds or replaces a file. Scope 0 is its top level, and each other scope names an earlier one as its parent. |
| `remove_file(path)` | It removes a file. |
| `definition_at(path, offset)` | It returns `Found`, `Ambiguous` with all the candidates, or `Unresolved`. |
| `uses_at(path, offset)` | It lists the symbol's uses, members and imports, through aliases too, and marks the ambiguous ones. |
| `unused_imports(path)` | It lists the imports that no use needs, and those that a wildcard covers. A re-export is never unused. |
| `rename_at(path, offset, new_name)` | It returns the edits and conflicts of renaming a declaration or an alias. You make the edits. |
| `Index::with_cache_limit(bytes)`, `cache_stats()` | They limit and show the memory for remembered lookups, which is up to about 256 MiB by default. The limit can't be over 2^56. |

facts.stet describes what you pass, and answers.stet what you get, as does the crate's `cargo doc`.
A question takes `&mut self`, since it may remember a lookup, so share an index by a `Mutex`.

## The toy language

The library has no parser, and isn't tied to one language. The small server, the tests and the short
examples below write their files in a toy language, whose words are separated by spaces.

| You write | It means |
|-|-|
| `def x` | The scope declares `x`. |
| `x` | The scope uses `x`. |
| `{ … }` | What's inside is in a nested scope. |
| `from a x` | This *named import* brings in the `x` that the file a exports. |
| `from a x as y` | This does the same under the *alias* `y`. |
| `from a *` | This *wildcard* brings in all that a exports. |
| `import a as m` | This *module import* gives the name `m` to the whole file a. A module is always a file. |
| `m.x` | This uses `m`, and then its *member* `x`. |
| `pub …` | The declaration or import that follows is exported. An exported import is a *re-export*. |

So `from a * from a x x y` has a wildcard of a, a named import of a's `x`, and uses of `x` and `y`.

## How names resolve

- The nearest scope that declares or imports the name decides, so a wildcard in an inner scope hides a
  declaration in an outer one. In one scope, declarations and named imports come before wildcards. If
  that leaves different declarations, the name is ambiguous.
- A declaration is visible in all of its scope, so open a new scope at each `let`.
- Another file can import what's exported at the top level. A file's own export hides the same name
  in the wildcards that it re-exports.
- Paths and names are compared byte for byte. It's up to you to turn a module's name into its path,
  and to check that a new name is an identifier.

A wildcard is *open* if its file isn't in the index, or that file's wildcard re-exports lead, at any
depth, to one that isn't. An empty file is in the index. An open wildcard isn't called unused while a
use in its scope, or inside it, gets its name from no declaration, named import or wildcard. Such a
use stays unresolved. The index can't know what a missing file exports, so a builtin keeps an open
wildcard, and a name that's found elsewhere doesn't, even if the missing file really supplies it.

A report of any kind that's repeated in one scope counts once. So do reports that differ only in being
exported, and that one is exported. No list of uses or of conflicts has the same entry twice, even from
different scopes. Declarations at different spans still compete.

A macro may make several names from one word. If a rename edits a span at which the file also reports
a different name, as a declaration, an imported name, an alias, a use or a member, it has an
`Ambiguous` conflict there. Its `would_mean` is what that name would mean if it kept its spelling. Only
equal spans count, so there's no warning about a name that merely overlaps an edit.

## Covered imports

A named import is *covered* if it has no alias, a jump from it finds exactly one declaration, and its
own scope has a wildcard from whose file the same name would find that declaration and no other. The
two needn't name the same file. A covered import is reported as unused even if its name is used,
unless it's a re-export or shares its span with an import that's needed. A module import is never
covered. Jumps, uses and renames treat a covered import as they do any other.

You can delete any one of a file's unused imports, any few, or all, and no name changes its meaning.
So a covered import is held back if deleting it, alone or with any others that would be reported,
would make its name, looked up from its scope, lose that declaration, gain another, or reach a
*broken* named import that it doesn't reach now. That's one whose file isn't in the index, or doesn't
offer the name. All such are held back at once. **An open wildcard holds nothing back,** since nobody
can know what it offers. So if its missing file really has the name too, deleting the import gives
the real program a rival.

Say that a exports `x` and `y`, b exports `z` and an `x` of its own, c is `pub from ext x pub def z`,
and ext isn't in the index:

| The file, in the toy language | What's unused |
|-|-|
| `from a * from a x x y` | The imported `x` |
| `from a * from a x x` | Just the wildcard, since `x` needs one of the two |
| `from a * from b * from a x x y z` | Nothing, since `x` would become ambiguous |
| `from a * from a x def x x y` | Nothing, since `x` would mean the declaration alone |
| `from a * from b * from a x x y` | Just b's wildcard. Once that's gone, the imported `x` is |
| `from a * from c * from a x x y z` | Nothing, since `x` would reach c's broken import |
| `from a * from ext * from a x x y zeros` | The imported `x`, whatever ext really exports |

## Qualified names

Report `import shapes as s` in a scope's `module_imports`, and `s.area` in its `qualified_uses`:

```rust
use stet_scopeindex::*;

fn main() -> Result<(), Box<dyn std::error::Error>> {
    let span = |start, end| Span { start, end };
    let mut index = Index::new()?;

    // The file shapes is `pub fn area() {}`.
    let mut top = Scope::with_defaults();
    top.declarations.push(Declaration { name: "area".into(), span: span(7, 11), is_exported: true });
    index.set_file("shapes", &[top])?;

    // The file report is `import shapes as s; s.area()`.
    let mut top = Scope::with_defaults();
    top.module_imports.push(ModuleImport {
        path: "shapes".into(),
        name: "s".into(),
        span: span(17, 18),
        is_exported: false,
    });
    let members = vec![Member { name: "area".into(), span: span(22, 26) }];
    top.qualified_uses.push(QualifiedUse { name: "s".into(), span: span(20, 21), members });
    index.set_file("report", &[top])?;

    let area = Location { path: "shapes".into(), span: span(7, 11) };
    assert_eq!(index.definition_at("report", 22)?, Resolution::Found(area));
    assert_eq!(index.rename_at("report", 22, "size")?.edits.len(), 2);
    Ok(())
}
```

- A module import is a declaration of its name, even if its file isn't in the index, so a jump stops
  there. It's judged unused as a named import is, and is reported at its name's span.
- The first name of a qualified use is an ordinary use, and is the only one that can keep an import.
  Any number of members can follow it, and each one's *qualifier* is the name just before it.
- A member means all that importing its name would, from the file of each module import that a jump
  from its qualifier finds. It never looks in the scopes around it, so a field is unresolved.
- Members are listed and renamed as uses are. If a rename would change what a qualifier means, the
  conflict is at the qualifier, or at the import that it comes through. A member after it has one too
  only if it has the new name or stands for the renamed symbol, and its meaning would change.
- **A rename never changes a path.** Where one word is both the path and the name, as in
  `import shapes`, the plan has an edit at that word. It's for your editor to write an alias there,
  such as `import shapes as figures`.

## Limits

- A rename warns only about names in indexed files. So it can hide one of a package's exports, or make
  it ambiguous, with no conflict. Say that a is `pub def x`, b is `pub def y`, and pkg is
  `pub from a * pub from b *`. Renaming `x` to `y` has no conflict until some indexed file gets one of
  those names from pkg, though it makes `y` ambiguous for pkg's outside users.
- Renaming a method or a field leaves its callers behind, with no conflict, because the index only
  finds the members of modules. In `def C { pub def f } C.f`, renaming the declared `f` edits just
  that word.
- An exported import in an inner scope isn't a re-export, so no other file gets it, and it can be
  called unused. Report an inline module as a file of its own.
- Each conflict lists every rival declaration, so a plan that has 2,000 conflicts with 2,000 rivals
  each takes about 500 MiB.
- Some jobs take quadratic time in unusual projects. The next section lists them.

## Speed

The times here are for the index's calls alone, on one thread of a shared machine, where they can
differ by half or more from run to run.

### A working day

This command plays an editor's working day, on 20,000 files with 6 million uses:

```sh
cargo run --offline --release --manifest-path hosts/rust/Cargo.toml --example day
```

If you add the word `members`, five imports in six are of whole modules, whose names are written as
members, and one use of a local in four has a field.

| Job | Time | With `members` |
|-|-|-|
| Loading everything | 0.45 s | 0.55 s |
| Every file's unused imports | 50 ms | 35 ms |
| A keystroke, which replaces the file, jumps, and lists its unused imports | 19 µs | 19 µs |
| All uses of an ordinary export | 70 µs | 50 µs |
| All uses of an export that most files use | 15 ms | 20 ms |
| Renaming a local | 30 µs | 35 µs |
| Renaming an ordinary export | 3 ms | 16 ms |
| Renaming an export that most files use | 30 ms | 45 ms |
| A switch of branch, with 1,000 files | 20 ms | 20 ms |
| The whole day, with 5,000 keystrokes | 1.0 s | 1.3 s |

The program's memory peaks at about 115 MB in both. The ordinary export's rename is an average. Most of
it comes from renames to a builtin's name, which have to check every file that uses the builtin, and to
a name that fields have, which have to check what each of their qualifiers means.

### What's remembered

The index remembers which files each lookup of an imported name depends on, including missing files,
and whether or not it finds anything. Those are the files that the wildcard re-exports lead to, so
they're remembered once for all the names that are imported from one file. They're searched again
only when they're next needed and one of them has changed its wildcard re-exports. A table of who
exports each name settles the rest, so a failed lookup succeeds as soon as its name is exported.
Where rivals export one name, the answer is remembered too, until they change. For unused imports,
so is all that an import leads to, if that's over 32 bindings. That lasts until any file changes its
wildcard re-exports, or its exports of a name on the way. Typing in a function's body disturbs none
of this.

### Unusual projects

Write `scale` in place of `day` to time huge files and long circles, or `packages` to time large
packages. Each fails if one of its jobs passes a limit, which is usually 10 or 20 times as long as
loading took. A third example, `instructions`, catches smaller slowdowns in listing unused imports. It
counts instructions, so it needs Valgrind, and test/hosts.sh leaves it out on a machine without that
or AVX2.

| Job | Time |
|-|-|
| A jump, all uses and a rename, in a circle of 20,000 re-exports | 2 ms, 15 ms, 20 ms |
| Loading one file with 200,000 nested scopes | 110 ms |
| Unused imports, in a file with 20,000 covered ones | 35 ms |
| A jump, all uses and a rename, in a name with 40,000 members | 10 ms, 15 ms, 20 ms |
| All uses and a rename of a name that each of 20,000 modules has as a member of a different type | 60 ms, 130 ms |
| Unused imports of 20,000 files, if each of as many modules exports the name that they import | 100 ms in all |
| A rename to a name that 20,000 modules export, and that as many files use 50 times each | 60 ms |

These jobs take quadratic time:

| Job | With 2,000 | With 20,000 |
|-|-|-|
| A jump from a name with that many members, if each comes through as many named re-exports | 0.5 s | 50 s |
| All uses of a symbol that has that many different aliases in one file's inner scopes | 5 ms | 0.25 s |
| All uses or a rename, if one file has the name as a member of that many different qualifiers | 8 ms | 0.5 s |
| The same for that many names like `m.n.x`, if `m` is ambiguous among as many module imports | 0.1 s | 14 s |
| All uses or a rename, if each file of a circle of re-exports gets a different qualifier from far round it | 70 ms | 2 s, and 200 MB |
| A rename, if the old or the new name is ambiguous in every file of a circle of re-exports | 0.1 s | 10 s |
| A rename whose edits share spans with that many different names, each from its own inner scope | 5 ms | 0.25 s |
| Unused imports, if that many nested scopes each have a wildcard, and a name that only unrelated files export | 10 ms | 1.4 s |
| Unused imports, if that many named imports are beside or inside as many wildcards of files with wildcard re-exports | 0.15 s | 14 s |
| Unused imports, if that many wildcards with an ambiguous name each lead through as many named re-exports | 80 ms | 5 s |
| Unused imports, in a file with that many covered imports whose names another file re-exports | 85 ms | 8 s |
| Unused imports, in a file with that many wildcards that uses as many exported names, as generated code does | 3 ms | 0.3 s |
| The same, if one more wildcard is open, or their files have wildcard re-exports | 20 to 30 ms | 3 s |
| The same, if another file re-exports the names, or the file has an import in an inner scope | 50 ms | 5 s |
| Every file's unused imports, if each gets to one huge prelude by way of a different file | 15 ms | 1 to 5 s |
| Every file's unused imports, if each imports a different name that two files of one huge package export, and one has wildcard re-exports | 80 ms | 9 s |
| Asking for each module's unused imports while its package loads, if each has a wildcard of the package and a wildcard re-export | 55 ms | 6 s |
| Removing that many files, if they all export the same 100 names | 15 ms | 2 s |

A new index asks the system for 32 random bytes, so that nobody can slow it down with names whose
hashes collide. No answer depends on them.

## What's proved and what's tested

The index packs each file that you give it into an *outline*. The proofs are about the code that
ships, but they start from those outlines, and from the name that the cursor has picked. They hold
after any edits, whatever is remembered, and even if hashes collide.

| Proved | Where it's claimed |
|-|-|
| A jump from any name or member gives just the declarations that the rules in index/rules.stet do, and is ambiguous just if there are several. | `Index.definition_at` |
| The nearest enclosing declaration wins, unless a nearer import has the name, or its own scope has another declaration or named import of it. | index/laws.stet |
| If a use gets its name from one scope's wildcards, and they offer different declarations, it's ambiguous. This law leaves out declarations that come by a named re-export, though the first row covers them. | index/laws.stet |
| A member whose qualifier means one module means just what an import of its name from that file does. | index/laws.stet |
| A lookup through wildcards finds exactly the files that supply the name, so it's never stale. | `Lookups.suppliers` |
| A wildcard is taken to be open just if it leads to a missing file, however files have come and gone. Which open wildcards are then kept is only tested. | `Lookups.is_open` |
| Looking up one import makes at most two searches of the re-exports, and neither reads a file's wildcards twice. The time for a whole question, which may look up many imports, is only tested. | `Sweep`, `Lookups.suppliers` |
| The index's records of who exports each name, and who re-exports each file, agree with the outlines. | `Project` |
| A jump, a list of uses and a rename all end, even in circles of wildcards, named imports or modules. | scopeindex.stet |
| A name's list of uses is refused just if it has no declaration or several. The same goes for a rename, where an alias counts as a declaration. Neither changes the outlines. | `Index.uses_at`, `Index.rename_at` |
| Each entry in a list of uses jumps to the symbol, and is marked ambiguous just if that jump finds something else too. † | `Index.uses_at` |
| At each name that it looks at, the search for uses finds the symbol just if a jump would. † | `Survey.read` |
| The filter by which uses and renames skip files never skips one in which the name leads to another file. | index/laws.stet, `Mentions.files` |
| Repeats of a declaration, module import or named import in one scope are dropped, exported or not. That nothing else is dropped is only tested. | `Project.set`, index/repeats.stet |
| `set_file` fails with `BadParent` just if some scope's parent is wrong, and then changes nothing. | `Index.set_file` |

† These two are only tested for a member that comes after a name which may mean modules of different
files, as `open` does in `sys.open` if `sys` may be unix or win. The same goes for a listed use that
shares its span with such a member.

Everything else is only tested. The tests use examples, and the sizes at which the code changes course.
Over random edits, they also compare the index with a model, and with a second, slow index in plain/.
- They check that the outlines have just the files, scopes, names, spans, imports, exports and
  qualifiers that you last gave, that names and paths are matched by their spelling, and that a cursor
  picks the right name.
- They check that a list of uses leaves nothing out. Finding a name's places in each file, following
  its aliases and gathering the list have no such proof.
- They check a rename's edits and conflicts, for members too. They carry out the renames that have no
  conflicts, and see that no meaning changes.
- They check which imports are unused, covered or held back, that what's remembered for them is never
  stale, and that finding them ends. They delete them, one, some or all, and see that no meaning
  changes and no name reaches a new broken import.
- They check that repeating a report changes no answer, and that no list has the same entry twice.
- They check that all four answers match an index built from scratch, in the same order, and that
  adding or removing a file ends.

`set_file` checks that no span ends before it starts, and refuses one that does. No proof says that a
call never panics. Many of the index's own array accesses are checked as it runs, so a bug there
would return an error and may close the index, which you'd then have to load again. So would a file
whose different names add up to 4 GiB.
