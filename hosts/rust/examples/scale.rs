//! Times the index on a large project and on some hostile ones, and checks its answers there.
//! A shape that's about one large package belongs in packages.rs, and any other belongs here.
//! Its argument is the number of files, which is 20,000 if it's left out.

use editor::timing::{measure, numbered, timed, within};
use editor::{parser::parse, Result};
use std::time::{Duration, Instant};
use stet_scopeindex::{Index, Resolution, Scope};

const MODULES_IN_PRELUDE: usize = 200;
const FUNCTIONS_PER_FILE: usize = 20;

fn main() -> Result<()> {
    let files = std::env::args().nth(1).map_or(Ok(20_000), |count| count.parse())?;
    if files <= MODULES_IN_PRELUDE {
        return Err(format!("the project needs over {MODULES_IN_PRELUDE} files").into());
    }

    large_project(files)?;
    deep_nesting(10 * files)?;
    for exporters in 0..3 {
        nested_wildcards(files / 5, exporters)?;
    }
    long_circle("*", files)?;
    long_circle("x", files)?;
    many_rivals(files)?;
    many_exports(5 * files)?;
    macro_arguments(files)?;
    generated_names(files / 10)?;
    for shape in MEMBER_SHAPES {
        many_members(shape)?;
    }
    re_exported_module(files)?;
    covered_imports(20_000)?;
    covered_shapes(files)?;
    tiny_projects(files)
}

/// Sets one file, and returns how long that takes. It's the best of several times, since a limit
/// that's based on a slow one would be too loose.
fn load_file(index: &mut Index, path: &str, scopes: &[Scope]) -> Result<Duration> {
    (0..9).try_fold(Duration::MAX, |best, _| {
        let (outcome, time) = measure(|| index.set_file(path, scopes));
        outcome?;
        Ok(best.min(time))
    })
}

/// Each function has 25 uses: of locals, an import, names in the prelude, and a builtin.
fn module_text(module: usize, files: usize) -> String {
    let next = (module + 1) % files;
    let mut text = format!("from prelude * from m{next} f{next}_1 from m{next} f{next}_2\n");
    for function in 0..FUNCTIONS_PER_FILE {
        let shared = (module * 7 + function * 13) % MODULES_IN_PRELUDE;
        let block = format!("{{ def value value item f{next}_1 f{shared}_{function} print ");
        text += &format!("pub def f{module}_{function} {{ def item {}", block.repeat(5));
        text += "} } } } } }\n";
    }
    text + "f0_0"
}

fn large_project(files: usize) -> Result<()> {
    println!("{files} files with 500 uses each, and a prelude of {MODULES_IN_PRELUDE} wildcards");
    let mut index = Index::new()?;
    let prelude = numbered("pub from m# * ", 0..MODULES_IN_PRELUDE);
    timed("write, parse and load them all", || -> Result<()> {
        for module in 0..files {
            index.set_file(&format!("m{module}"), &parse(&module_text(module, files)))?;
        }
        Ok(index.set_file("prelude", &parse(&prelude))?)
    })?;

    timed("unused imports of every file", || -> Result<()> {
        for module in 0..files {
            // One named import is never used, and the prelude may cover the other.
            let covered = usize::from((module + 1) % files < MODULES_IN_PRELUDE);
            assert_eq!(index.unused_imports(&format!("m{module}"))?.len(), 1 + covered);
        }
        Ok(())
    })?;

    // The file that's typed in is part of the prelude, so every other file depends on it.
    let text = module_text(1, files);
    let cursor = u32::try_from(text.len() - 1)?;
    for (label, typed) in [("a keystroke in a body", " x"), ("one in an export", " pub def x")] {
        let scopes = parse(&(text.clone() + typed));
        timed(label, || index.set_file("m1", &scopes))?;
        let resolution = timed("  then a jump", || index.definition_at("m1", cursor))?;
        assert!(matches!(resolution, Resolution::Found(location) if location.path == "m0"));
        timed("  then its unused imports", || index.unused_imports("m1"))?;
    }

    let uses = timed("uses of a symbol that every file uses", || index.uses_at("m1", cursor))?;
    let plan = timed("its rename", || index.rename_at("m1", cursor, "fresh"))?;
    assert!(uses.len() >= files && plan.edits.len() == uses.len() + 1 && plan.conflicts.is_empty());

    let local = u32::try_from(text.find("item").ok_or("no local")?)?;
    let plan = timed("a local's rename", || index.rename_at("m1", local, "value"))?;
    assert_eq!((plan.edits.len(), plan.conflicts.len()), (6, 5));
    Ok(())
}

fn deep_nesting(depth: usize) -> Result<()> {
    println!("one file with {depth} nested scopes");
    let mut index = Index::new()?;
    let scopes = parse(&format!("def x from gone * {}", "{ def y x print ".repeat(depth)));
    timed("load it", || index.set_file("a", &scopes))?;
    assert_eq!(timed("uses", || index.uses_at("a", 4))?.len(), depth);
    assert!(timed("unused imports", || index.unused_imports("a"))?.is_empty());
    assert_eq!(timed("a rename", || index.rename_at("a", 4, "y"))?.conflicts.len(), depth);
    Ok(())
}

/// Each scope has a wildcard, a use that it supplies, and an unresolved name of its own. Those names
/// are exported by `exporters` files that no wildcard leads to.
fn nested_wildcards(depth: usize, exporters: usize) -> Result<()> {
    println!("{depth} nested wildcards, and unresolved names that {exporters} other files export");
    let mut index = Index::new()?;
    index.set_file("a", &parse("pub def x"))?;
    let exports = numbered("pub def y# ", 0..depth);
    for at in 0..exporters {
        index.set_file(&format!("other{at}"), &parse(&exports))?;
    }

    let text = numbered("{ from a * x y# ", 0..depth);
    let scopes = parse(&text);
    let load = load_file(&mut index, "user", &scopes)?;

    // The two take about as long, unless every wildcard is asked for names that nobody exports.
    // That does have to be done for names that somebody exports.
    let limit = if exporters == 0 { 20 * load } else { Duration::MAX };
    assert!(within(limit, "unused imports", || index.unused_imports("user"))?.is_empty());
    Ok(())
}

/// Each file re-exports `imported` from the next, and uses `x`, which only one of them declares.
fn long_circle(imported: &str, files: usize) -> Result<()> {
    println!("a circle of {files} files that each re-export {imported}");
    let mut index = Index::new()?;
    for at in 0..files {
        let text = format!("x pub from m{} {imported}", (at + 1) % files);
        index.set_file(&format!("m{at}"), &parse(&text))?;
    }

    assert_eq!(
        timed("a jump that fails", || index.definition_at("m1", 0))?,
        Resolution::Unresolved
    );
    index.set_file("m0", &parse(&format!("x pub from m1 {imported} pub def x")))?;
    let resolution = timed("a jump that goes all the way round", || index.definition_at("m1", 0))?;
    assert!(matches!(resolution, Resolution::Found(location) if location.path == "m0"));
    let uses = timed("uses", || index.uses_at("m1", 0))?;
    assert_eq!(uses.iter().filter(|found| !found.is_import).count(), files);
    let plan = timed("a rename", || index.rename_at("m1", 0, "y"))?;
    assert!(plan.edits.len() == uses.len() + 1 && plan.conflicts.is_empty());
    Ok(())
}

/// Every file exports the same name, and has its own imports in an inner scope.
fn many_rivals(files: usize) -> Result<()> {
    println!("{files} files that all export one long name, with a prelude for each ten");
    let name = "a_name_that_is_much_too_long_to_fit_in_a_key";
    let mut index = Index::new()?;
    timed("load them", || -> Result<()> {
        for at in 0..files {
            let text = format!("{{ {name} from p{} * from gone x }} pub def {name}", at / 10);
            index.set_file(&format!("m{at}"), &parse(&text))?;
        }
        for at in 0..files.div_ceil(10) {
            let text: String = (0..10).map(|k| format!("pub from m{} * ", 10 * at + k)).collect();
            index.set_file(&format!("p{at}"), &parse(&text))?;
        }
        Ok(())
    })?;

    timed("unused imports of every file", || -> Result<()> {
        for at in 0..files {
            assert_eq!(index.unused_imports(&format!("m{at}"))?.len(), 1);
        }
        Ok(())
    })?;

    let Resolution::Ambiguous(rivals) = timed("a jump", || index.definition_at("m0", 2))? else {
        return Err("ten files compete".into());
    };
    let (path, cursor) = (&rivals[0].path, rivals[0].span.start);
    assert_eq!(timed("uses", || index.uses_at(path, cursor))?.len(), 10);
    assert_eq!(timed("a rename", || index.rename_at(path, cursor, "y"))?.conflicts.len(), 10);
    timed("remove them", || -> Result<()> {
        for at in 0..files {
            assert!(index.remove_file(&format!("m{at}"))?);
        }
        Ok(())
    })
}

fn many_exports(count: usize) -> Result<()> {
    println!("one file with {count} exports, and one that uses them all");
    let mut index = Index::new()?;
    let names = numbered("x# ", 0..count);
    let (library, user) =
        (parse(&names.replace('x', "pub def x")), parse(&(names + "from a * from b *")));
    timed("load them", || index.set_file("a", &library).and(index.set_file("user", &user)))?;
    assert_eq!(timed("unused imports", || index.unused_imports("user"))?.len(), 1);
    assert!(matches!(timed("a jump", || index.definition_at("user", 0))?, Resolution::Found(_)));
    assert_eq!(timed("a rename", || index.rename_at("user", 0, "x1"))?.edits.len(), 2);
    Ok(())
}

fn macro_arguments(count: usize) -> Result<()> {
    println!("one file with {count} words that are each reported twice as x, and twice as get_x");
    let mut scopes = parse(&format!("def x {}", "{ x } ".repeat(count - 1)));
    for scope in &mut scopes {
        let mut getters = scope.clone();
        getters.declarations.iter_mut().for_each(|report| report.name.insert_str(0, "get_"));
        getters.uses.iter_mut().for_each(|report| report.name.insert_str(0, "get_"));
        for extra in [scope.clone(), getters.clone(), getters] {
            scope.declarations.extend(extra.declarations);
            scope.uses.extend(extra.uses);
        }
    }

    let mut index = Index::new()?;
    let load = load_file(&mut index, "a", &scopes)?;
    assert_eq!(timed("uses", || index.uses_at("a", 4))?.len(), count - 1);

    // The rename takes a few times as long as loading, unless it reads the file for each edit.
    let plan = within(30 * load, "a rename", || index.rename_at("a", 4, "y"))?;
    assert_eq!((plan.edits.len(), plan.conflicts.len()), (count, count));
    Ok(())
}

fn generated_names(count: usize) -> Result<()> {
    println!("one word from which a macro makes {count} names, each used in a scope of its own");
    let text = numbered("{ def x# x# } ", 0..count);
    let mut scopes = parse(&format!("def x x {text}"));
    let word = scopes[0].uses[0].span;
    for scope in &mut scopes {
        scope.uses[0].span = word;
    }

    let mut index = Index::new()?;
    index.set_file("a", &scopes)?;
    assert_eq!(timed("a rename", || index.rename_at("a", 4, "y"))?.conflicts.len(), count);
    Ok(())
}

/// A file that's `import a as m m`, then some copies of `item`, each with its own number for `#`,
/// and then `last`. It ends with a member which means the `x` in a, and that has this many `uses`.
/// The modules a and b each export the other as `n`.
struct MemberShape {
    about: &'static str,
    item: &'static str,
    copies: usize,
    last: &'static str,
    uses: usize,
}

const MEMBER_SHAPES: [MemberShape; 6] = [
    MemberShape {
        about: "one name that goes back and forth between two modules",
        item: ".n.n",
        copies: 20_000,
        last: ".x",
        uses: 1,
    },
    MemberShape {
        about: "one qualifier in many nested scopes",
        item: " { def m# m.n.n.x",
        copies: 20_000,
        last: "",
        uses: 20_000,
    },
    MemberShape {
        about: "a qualifier that may mean many modules",
        item: " import gone# as m m.x",
        copies: 20_000,
        last: "",
        uses: 20_000,
    },
    MemberShape {
        about: "longer names after such a qualifier",
        item: " import gone# as m m.n.n.x",
        copies: 2_000,
        last: "",
        uses: 2_000,
    },
    MemberShape {
        about: "a different qualifier in each of many scopes",
        item: " } { import a as m# m#.x",
        copies: 10_000,
        last: "",
        uses: 10_000,
    },
    MemberShape {
        about: "nested locals with a field of the same name",
        item: " { def v# v#.x",
        copies: 10_000,
        last: " m.x",
        uses: 1,
    },
];

fn many_members(MemberShape { about, item, copies, last, uses }: MemberShape) -> Result<()> {
    println!("{about}: `{item}` {copies} times");
    let mut index = Index::new()?;
    index.set_file("a", &parse("pub import b as n pub def x"))?;
    index.set_file("b", &parse("pub import a as n"))?;
    let text = format!("import a as m m{}{last}", numbered(item, 0..copies));
    let (scopes, cursor) = (parse(&text), u32::try_from(text.len() - 1)?);
    timed("load it", || index.set_file("main", &scopes))?;

    // These take seconds if each member goes over the names before it, or reads every scope.
    let limit = Duration::from_secs(1);
    let resolution = within(limit, "a jump", || index.definition_at("main", cursor))?;
    assert!(matches!(resolution, Resolution::Found(location) if location.path == "a"));
    assert_eq!(timed("uses", || index.uses_at("main", cursor))?.len(), uses);
    assert!(timed("unused imports", || index.unused_imports("main"))?.is_empty());
    let plan = within(limit, "a rename", || index.rename_at("main", cursor, "z"))?;
    assert!(plan.edits.len() == uses + 1 && plan.conflicts.is_empty());
    within(limit, "a rename of a's n", || index.rename_at("a", 16, "k"))?;
    Ok(())
}

fn re_exported_module(files: usize) -> Result<()> {
    println!("a chain of {files} files that each re-export a module, and use its member");
    let mut index = Index::new()?;
    let start = Instant::now();
    for at in 0..files {
        index.set_file(&format!("m{at}"), &parse(&format!("m.x pub from m{} m", at + 1)))?;
    }
    index.set_file(&format!("m{files}"), &parse("pub import a as m"))?;
    index.set_file("a", &parse("pub def x"))?;
    let load = start.elapsed();

    assert_eq!(timed("uses", || index.uses_at("m0", 2))?.len(), files);

    // This takes about as long as loading, unless it follows the chain again for each qualifier.
    let plan = within(20 * load, "a rename", || index.rename_at("m0", 2, "y"))?;
    assert_eq!(plan.edits.len(), files + 1);
    Ok(())
}

fn covered_imports(count: usize) -> Result<()> {
    println!("a wildcard that covers {count} named imports");
    let mut index = Index::new()?;
    index.set_file("a", &parse(&format!("pub def y {}", numbered("pub def x# ", 0..count))))?;
    let scopes = parse(&format!("from a * y {}", numbered("from a x# x# ", 0..count)));
    index.set_file("main", &scopes)?;

    let spans: Vec<_> = scopes[0].imports.iter().map(|named| named.span).collect();
    let limit = Duration::from_millis(250);
    assert_eq!(within(limit, "unused imports", || index.unused_imports("main"))?, spans);
    Ok(())
}

fn covered_shapes(count: usize) -> Result<()> {
    println!("{count} covered imports, among as many wildcards or nested scopes");
    let mut index = Index::new()?;
    index.set_file("a", &parse(&format!("pub def y {}", numbered("pub def x# ", 0..count))))?;
    index.set_file("b", &parse(&numbered("pub def x# ", 0..count)))?;
    for at in 0..count {
        index.set_file(&format!("m{at}"), &parse(&format!("pub def z{at} pub def rival")))?;
    }

    for (first, item, unused) in [
        ("", "pub from m# * from m# z# z# ", count),
        ("", "pub from m# * from m# rival rival ", 0),
        ("from a * y ", "from a x0 x0 ", count),
        ("", "{ from a * from a x# x# ", count),
        ("from a * y ", "{ from a * from a x# x# ", 2 * count),
        ("from a * y ", "{ from a * from a x0 x0 ", 2 * count),
        ("from a * y ", "{ from m# * from m# z# z# ", count),
        ("", "{ from m# * from m# rival rival ", count),
        ("from a * y ", "{ from a * from m0 * z0 from a x# x# ", 2 * count),
        ("from a * y { from b * } ", "{ from a * from a x# x# ", 2 * count + 1),
    ] {
        index.set_file("main", &parse(&(first.to_owned() + &numbered(item, 0..count))))?;

        // This takes seconds if each import asks every wildcard, or every scope around it.
        let (limit, label) = (Duration::from_millis(500), format!("{first}{item}"));
        assert_eq!(within(limit, &label, || index.unused_imports("main"))?.len(), unused);
    }
    Ok(())
}

fn tiny_projects(count: usize) -> Result<()> {
    println!("{count} projects of two tiny files");
    let (library, user) = (parse("pub def x"), parse("from a * x"));
    timed("make each, and ask it every question", || {
        for _ in 0..count {
            let mut index = Index::new()?;
            index.set_file("a", &library)?;
            index.set_file("b", &user)?;
            assert!(matches!(index.definition_at("b", 9)?, Resolution::Found(_)));
            assert!(index.unused_imports("b")?.is_empty());
            assert_eq!(index.uses_at("b", 9)?.len(), 1);
            assert_eq!(index.rename_at("b", 9, "y")?.edits.len(), 2);
        }
        Ok(())
    })
}
