# Live Symbol Scope Index

A library for an editor server in Rust. You parse files and report their scopes, declarations,
imports and uses. It answers jump-to-definition, all uses, unused imports and rename conflicts, and
keeps those answers current as files are replaced and removed.

## Build and run

    stet release scopeindex.stet --lib rust -o dist/rust
    cargo run --offline --manifest-path hosts/rust/Cargo.toml

The first line writes the crate. The second plays a short session in the small editor server in
hosts/rust, which has a parser for a toy language. In your own program, depend on
`stet_scopeindex = { path = "dist/rust" }`:

```rust
use stet_scopeindex::*;

fn main() -> Result<(), Box<dyn std::error::Error>> {
    let span = |start, end| Span { start, end };
    let mut index = Index::new()?;

    // main is `use shapes::*; area()`.
    let mut top = Scope::with_defaults();
    top.wildcards.push(Wildcard { path: "shapes".into(), span: span(12, 13), is_exported: false });
    top.uses.push(Use { name: "area".into(), span: span(15, 19) });
    index.set_file("main", &[top])?;
    assert_eq!(index.definition_at("main", 16)?, Resolution::Unresolved);

    // shapes is `pub fn area() {}`.
    let mut top = Scope::with_defaults();
    top.declarations.push(Declaration { name: "area".into(), span: span(7, 11), is_exported: true });
    index.set_file("shapes", &[top])?;
    let area = Location { path: "shapes".into(), span: span(7, 11) };
    assert_eq!(index.definition_at("main", 16)?, Resolution::Found(area));

    let plan = index.rename_at("main", 16, "size")?;
    assert!(plan.edits.len() == 2 && plan.conflicts.is_empty());
    Ok(())
}
```

| Call | What it does |
|-|-|
| `set_file(path, scopes)` | Adds or replaces a file. Scope 0 is its top level, and each other scope names an earlier one as its parent |
| `remove_file(path)` | Removes a file |
| `definition_at(path, offset)` | Returns `Found`, `Ambiguous` with all the candidates, or `Unresolved` |
| `uses_at(path, offset)` | Lists the symbol's uses and imports, through aliases too, and marks the ambiguous ones |
| `unused_imports(path)` | Lists the imports that no use needs. A re-export is never unused |
| `rename_at(path, offset, new_name)` | Returns the edits and conflicts of renaming a declaration or an alias. You make the edits |
| `Index::with_cache_limit(bytes)`, `cache_stats()` | Limit and watch the memory for remembered lookups, which is up to about 256 MiB by default |

facts.stet describes what you pass, and answers.stet what you get, as does the crate's `cargo doc`.
A question takes `&mut self`, since it may remember a lookup, so share an index by a `Mutex`.

## How names resolve

- The nearest scope that has the name decides. In one scope, declarations and named imports come
  before wildcards. If that leaves different declarations, the name is ambiguous.
- A declaration is visible in all of its scope, so open a new scope at each `let`.
- Another file can import what's exported at the top level. A file's own export hides the same name
  in the wildcards that it re-exports.
- Paths and names are compared byte for byte. It's up to you to turn a module's name into its path,
  and to check that a new name is an identifier.

Each lookup of an imported name is remembered with the files that it read, including missing files,
and even if it found nothing. It's redone only when it's needed again and one of those files has
changed what it exports. So typing in a function's body disturbs none.

## Speed

hosts/rust/examples/scale.rs measured these, on 20,000 files with 10 million uses, held in 820 MB.

| Job | Time |
|-|-|
| Parse and load everything | 3 s |
| Replace a file, and then jump to a definition | 0.2 ms |
| One file's unused imports, after a change to an export | 0.3 ms |
| All uses of a symbol that every file uses | 0.1 s |
| Its rename, which takes 500 MB more for the moment | 1 s |
| In a circle of 20,000 re-exports: a jump, all uses, a rename | 6 ms, 30 ms, 140 ms |

A rename is slower for names that have two or more rival meanings, since it follows each one's
re-exports separately.

## What's proved and what's tested

Proved, for every input:
- The remembered lookups are never stale. Given the names and wildcards that each file exports now,
  a lookup through wildcard re-exports finds exactly the files that supply the name, whatever was
  asked or changed before. Working out a file's exports, and using that answer, are only tested.
- That lookup always ends, even in a circle, and reads no file twice.
- `set_file` refuses just the scopes whose parents are wrong, and then changes nothing.

Only tested, by examples and against a separate plain model over random edits:
- Shadowing, ambiguity, named imports and aliases, including that their circles end.
- Uses, unused imports and renames. The tests also delete the unused imports, and carry out the
  renames that have no conflicts, and check that no meaning changes.
- That all four answers match an index built from scratch.

Checked at run time: a span that ends before it starts is refused. Some of the index's own array
accesses are checked too, so a bug there would return an error and may close the index, which you'd
then have to load again.
