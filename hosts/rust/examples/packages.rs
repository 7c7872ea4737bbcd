//! Checks that questions about a large package take time in step with its size, and not its square.
//! Every shape in which one file re-exports a thousand modules or more belongs here.
//! Its argument is the number of modules, which is 20,000 if it's left out.

use editor::timing::{measure, numbered, timed, within};
use editor::{parser::parse, Result};
use std::collections::HashSet;
use std::time::{Duration, Instant};
use stet_scopeindex::{Index, Resolution};

fn main() -> Result<()> {
    let modules = std::env::args().nth(1).map_or(Ok(20_000), |count| count.parse())?;
    for layout in [Layout::Folders(10), Layout::Flat] {
        methods_of_one_name(layout, modules)?;
    }
    imports_beside_a_package(modules)?;
    a_rival_comes_and_goes(modules)?;
    for module in ["pub from ext List", "pub def List"] {
        new_name_in_every_module(module, modules)?;
    }
    for gathered in ["*", "x"] {
        for imported in ["*", "x", "x as x"] {
            circular_package(gathered, imported, modules)?;
        }
    }
    rivals_behind_many_files()?;
    open_prelude(modules)?;

    for layout in LAYOUTS {
        many_qualifiers(layout, modules / 4)?;
        renames_among_rivals(layout, modules / 2)?;
        covering_by_a_package(layout, modules / 4)?;
        covering_among_broken_imports(layout, modules / 4)?;
    }
    Ok(())
}

/// How lib re-exports the modules m0, m1 and so on.
#[derive(Clone, Copy, Debug)]
enum Layout {
    /// By a wildcard each.
    Plain,
    /// The same, and each module re-exports common.
    Flat,
    /// The same, and each module re-exports lib.
    Circle,
    /// By way of folders of this size.
    Folders(usize),
    /// By way of folders in folders, which each hold two.
    Tree,
}

const LAYOUTS: [Layout; 5] =
    [Layout::Flat, Layout::Folders(10), Layout::Folders(200), Layout::Tree, Layout::Circle];

impl Layout {
    /// What each module has besides its own text.
    fn in_module(self) -> &'static str {
        match self {
            Layout::Flat => "pub from common *",
            Layout::Circle => "pub from lib *",
            Layout::Plain | Layout::Folders(_) | Layout::Tree => "",
        }
    }
}

struct Project {
    index: Index,
    paths: HashSet<String>,
    /// The time to parse and load its files, the first time that each was written.
    load: Duration,
}

impl Project {
    fn new(layout: Layout, modules: usize, module: &str) -> Result<Self> {
        println!("{modules} modules like `{module}`, laid out as {layout:?}");
        let mut project =
            Project { index: Index::new()?, paths: HashSet::new(), load: Duration::ZERO };
        project.write("util", "pub def parse parse")?;
        project.write("other", "pub def q q")?;
        project.write("common", "pub def log")?;

        let all = |first, end| numbered("pub from m# * ", first..end);
        let lib = match layout {
            Layout::Plain | Layout::Flat | Layout::Circle => all(0, modules),
            Layout::Tree => {
                for at in 1..2 * modules {
                    let text = match at.checked_sub(modules) {
                        Some(module) => all(module, module + 1),
                        None => numbered("pub from d# * ", 2 * at..2 * at + 2),
                    };
                    project.write(&format!("d{at}"), &text)?;
                }
                "pub from d1 *".into()
            }
            Layout::Folders(size) => {
                let folders = modules.div_ceil(size);
                for at in 0..folders {
                    let text = all(at * size, modules.min((at + 1) * size));
                    project.write(&format!("d{at}"), &text)?;
                }
                numbered("pub from d# * ", 0..folders)
            }
        };
        project.write("lib", &lib)?;
        project.write_each("m#", modules, &format!("{module} {}", layout.in_module()))?;
        Ok(project)
    }

    fn write(&mut self, path: &str, text: &str) -> Result<()> {
        let (outcome, time) = measure(|| self.index.set_file(path, &parse(text)));
        outcome?;
        if self.paths.insert(path.into()) {
            self.load += time;
        }
        Ok(())
    }

    /// Writes `count` files. Each has its own number for `#`, and the next one's for `+`.
    fn write_each(&mut self, path: &str, count: usize, text: &str) -> Result<()> {
        for at in 0..count {
            let text = text.replace('+', &((at + 1) % count).to_string());
            self.write(&numbered(path, at..at + 1), &numbered(&text, at..at + 1))?;
        }
        Ok(())
    }

    /// Fails if the job takes ten times as long as loading did.
    fn quickly<T>(&mut self, label: &str, job: impl Fn(&mut Index) -> Result<T>) -> Result<T> {
        within(10 * self.load, label, || job(&mut self.index))
    }

    fn count_uses(&mut self, path: &str) -> Result<usize> {
        self.quickly(&format!("uses in {path}"), |index| Ok(index.uses_at(path, 8)?.len()))
    }

    /// Asks for the unused imports of u0, u1 and so on, and returns how many they have in all.
    fn count_unused(&mut self, files: usize) -> Result<usize> {
        self.quickly("unused imports of every file", |index| {
            (0..files).map(|at| Ok(index.unused_imports(&format!("u{at}"))?.len())).sum()
        })
    }

    /// Renames the file's first export, and returns how many edits and conflicts that has.
    fn rename(&mut self, path: &str, name: &str) -> Result<(usize, usize)> {
        self.quickly(&format!("a rename in {path} to {name}"), |index| {
            let plan = index.rename_at(path, 8, name)?;
            Ok((plan.edits.len(), plan.conflicts.len()))
        })
    }
}

fn methods_of_one_name(layout: Layout, modules: usize) -> Result<()> {
    let mut project = Project::new(layout, modules, "pub def T# from lib T+ T+.parse")?;
    assert_eq!(project.count_uses("util")?, 1);
    assert_eq!(project.rename("util", "fresh")?, (2, 0));
    assert_eq!(project.rename("other", "parse")?, (2, 0));

    let common = layout.in_module();
    project
        .write("m5", &format!("pub def T5 from lib T6 T6.parse {common} pub from util parse"))?;
    project.write("main", "import lib as l l.parse")?;
    let uses = project.quickly("uses by way of lib", |index| Ok(index.uses_at("util", 8)?))?;
    let found: Vec<_> = uses.iter().map(|one| (&*one.location.path, one.is_import)).collect();
    assert_eq!(found, [("m5", true), ("main", false), ("util", false)]);
    Ok(())
}

/// However a module comes by the qualifier of its `parse`, only the ones that mean util are uses.
fn many_qualifiers(layout: Layout, modules: usize) -> Result<()> {
    for (module, uses) in [
        ("pub def T# pub def U# pub def V# from lib * T+.parse U+.parse V+.parse", 0),
        ("pub import util as T# from lib T+ T+.parse", modules),
        ("pub import util as T# import lib as l l.T+.parse", modules),
        // Two modules export each name.
        ("pub def T# pub import util as T+ { from lib * T#.parse }", modules),
        ("pub import util as T# pub from m+ T+ { from lib T# T#.parse }", modules),
        // Each module gets to lib through a file of its own.
        ("pub import util as T# from via# T+ T+.parse", modules),
    ] {
        let mut project = Project::new(layout, modules, module)?;
        project.write_each("via#", modules, "pub from lib *")?;
        assert_eq!(project.count_uses("util")?, uses + 1);
        assert_eq!(project.rename("util", "fresh")?, (uses + 2, 0));
        assert_eq!(project.rename("other", "parse")?, (2, 0));
    }
    Ok(())
}

/// The file pkg re-exports a and all the modules, and there's a file like `user` for each module.
fn package_with_users(modules: usize, module: &str, user: &str) -> Result<Project> {
    let mut project = Project::new(Layout::Plain, modules, module)?;
    project.write("a", "pub def x pub def y")?;
    project.write("pkg", &format!("pub from a * {}", numbered("pub from m# * ", 0..modules)))?;
    project.write_each("u#", modules, user)?;
    Ok(project)
}

fn imports_beside_a_package(modules: usize) -> Result<()> {
    for (module, user, unused) in [
        ("pub def Error", "from pkg * from m# Error Error y", 0),
        ("pub from a x", "from pkg * from a x x y", 1),
        ("pub from pkg x", "from pkg * from pkg x x y", 1),
    ] {
        let mut project = package_with_users(modules, module, user)?;
        assert_eq!(project.count_unused(modules)?, unused * modules);
        let limit = Duration::from_micros(100);
        within(limit, "one file again", || project.index.unused_imports("u0"))?;
    }
    Ok(())
}

/// What's remembered about a package has to be forgotten when just one of its modules changes.
fn a_rival_comes_and_goes(modules: usize) -> Result<()> {
    let mut project = package_with_users(modules, "pub from a x", "from pkg * from a x x y")?;
    assert_eq!(project.count_unused(modules)?, modules);
    for rival in ["pub def x", "pub from ext x"] {
        project.write("m5", rival)?;
        assert_eq!(project.index.unused_imports("u0")?.len(), 0);
    }
    project.index.remove_file("m5")?;
    assert_eq!(project.index.unused_imports("u0")?.len(), 1);
    Ok(())
}

fn new_name_in_every_module(module: &str, modules: usize) -> Result<()> {
    let mut project = Project::new(Layout::Plain, modules, module)?;
    project.write_each("u#", modules, &format!("from lib * {}", "List ".repeat(50)))?;
    assert_eq!(project.rename("other", "fresh")?, (2, 0));
    assert_eq!(project.rename("other", "List")?, (2, 0));
    Ok(())
}

/// However the files get `List` from the package, a rename needn't go through its modules for each.
fn renames_among_rivals(layout: Layout, modules: usize) -> Result<()> {
    for module in ["pub from ext List", "pub def List"] {
        let mut project = Project::new(layout, modules, module)?;
        project.write_each("via#", modules, "pub from lib * pub from m# *")?;
        project.write_each("named#", modules, "pub from lib List")?;
        for user in [
            "from lib * List",
            "from lib * from m# * List",
            "from via# * List",
            "from named# List List",
            "import lib as l l.List",
        ] {
            println!("  files like `{user}`");
            project.write_each("u#", modules, user)?;
            assert_eq!(project.rename("other", "List")?, (2, 0));
        }

        println!("  files that use an alias of it");
        project.write("alias", "pub from lib List as L")?;
        project.write_each("u#", modules, "from alias * L")?;
        let plan = project.quickly("its rename", |index| Ok(index.rename_at("alias", 21, "M")?))?;
        assert_eq!((plan.edits.len(), plan.conflicts.len()), (modules + 1, 0));
    }

    println!("  files whose `List` would be captured");
    let mut project = Project::new(layout, modules, "pub from ext List")?;
    project.write_each("u#", modules, "from lib * from other * List")?;
    assert_eq!(project.rename("other", "List")?, (2, modules));
    Ok(())
}

/// However the modules and the files get `x`, the package is read once for all of the files.
fn covering_by_a_package(layout: Layout, modules: usize) -> Result<()> {
    for (module, is_covered) in [
        ("pub def x", false),
        ("pub from a x", true),
        ("pub from pkg x", true),
        ("pub from m+ x", true),
        ("pub from named# x", true),
    ] {
        let mut project = Project::new(layout, modules, module)?;
        project.write("a", "pub def x pub def y")?;
        project.write("pkg", "pub from a * pub from lib *")?;
        project.write_each("named#", modules, "pub from pkg x")?;
        project.write_each("via#", modules, "pub from pkg *")?;
        let users = ["from a x", "from pkg x", "from named# x", "from via# x", "from a * from a x"];
        for user in users.map(|imports| format!("from pkg * {imports} x y")) {
            println!("  files like `{user}`");
            project.write_each("u#", modules, &user)?;
            assert_eq!(project.count_unused(modules)?, if is_covered { modules } else { 0 });
        }

        // Typing in a module's body, or in an unrelated export, is no reason to read it again.
        let text = format!("{module} {}", layout.in_module()).replace(['#', '+'], "1");
        let typed = [parse(&text), parse(&format!("{text} {{ def local local }}"))];
        project.quickly("the same after each keystroke", |index| {
            for at in 0..modules {
                index.set_file("m1", &typed[at % 2])?;
                index.set_file("other", &parse(&format!("pub def q{at}")))?;
                index.unused_imports(&format!("u{at}"))?;
            }
            Ok(())
        })?;
    }
    Ok(())
}

/// Every module passes on an `x` from outside, and those are compared once for all the files.
fn covering_among_broken_imports(layout: Layout, modules: usize) -> Result<()> {
    let mut project = Project::new(layout, modules, "pub from ext x")?;
    project.write("a", "pub def x pub def y")?;
    project.write("pkg", "pub from a * pub from lib *")?;
    project
        .write("half", &format!("pub from a * {}", numbered("pub from m# * ", 0..modules / 2)))?;
    project.write_each("named#", modules, "pub from pkg x")?;
    for (imports, is_unused) in [
        ("from pkg * from a x", false),
        ("from pkg * from named# x", true),
        ("from half * from pkg x", true),
        ("from pkg * from half x", false),
    ] {
        println!("  files like `{imports} x y`");
        project.write_each("u#", modules, &format!("{imports} x y"))?;
        assert_eq!(project.count_unused(modules)?, if is_unused { modules } else { 0 });
    }
    Ok(())
}

/// A package re-exports `gathered` from each of its modules, which each re-export `imported` from it.
fn circular_package(gathered: &str, imported: &str, files: usize) -> Result<()> {
    println!(
        "a package that re-exports {gathered} from {files} modules, and they {imported} from it"
    );
    let module = parse(&format!("x pub from package {imported}"));
    let package = numbered("pub from m# {gathered} ", 0..files);
    let mut index = Index::new()?;
    let start = Instant::now();
    for at in 0..files {
        index.set_file(&format!("m{at}"), &module)?;
    }
    index.set_file("package", &parse(&format!("{package} pub from base {gathered}")))?;
    index.set_file("base", &parse("pub def x"))?;
    let load = start.elapsed();

    // Each takes about as long as loading, unless it goes through all the modules for each of them.
    let limit = 20 * load;
    let resolution = within(limit, "a jump", || index.definition_at("m0", 0))?;
    assert!(matches!(resolution, Resolution::Found(location) if location.path == "base"));
    let uses = within(limit, "uses", || index.uses_at("m0", 0))?;
    assert_eq!(uses.iter().filter(|found| !found.is_import).count(), files);
    within(limit, "a rename", || index.rename_at("base", 8, "y"))?;

    let wildcards = numbered("pub from m# * ", 0..files);
    index.set_file("user", &parse(&format!("{wildcards} from base x x")))?;
    let unused = within(limit, "an import that they all cover", || index.unused_imports("user"))?;
    assert_eq!(unused.len(), 1);
    Ok(())
}

/// The rename meets more ends than a survey keeps, which is `max_kept_ends` in index/sketch.stet.
/// Each hub has too many re-exports of its own to share a sketch with the others.
fn rivals_behind_many_files() -> Result<()> {
    let (rivals, hubs) = (1_000, 1_100);
    println!("{rivals} rival exports, which are imported by way of {hubs} different files");
    let mut index = Index::new()?;
    for at in 0..rivals {
        index.set_file(&format!("m{at}"), &parse("pub def x"))?;
    }
    let all = numbered("pub from m# * ", 0..rivals);
    index.set_file("all", &parse(&all))?;
    let hub = parse(&format!("pub from all * {}", numbered("pub from m# * ", 0..100)));
    for at in 0..hubs {
        index.set_file(&format!("hub{at}"), &hub)?;
        index.set_file(&format!("user{at}"), &parse(&format!("from hub{at} * x")))?;
    }

    let plan = timed("a rename of one", || index.rename_at("m0", 8, "y"))?;
    assert_eq!((plan.edits.len(), plan.conflicts.len()), (1, hubs));
    let others = &plan.conflicts[0].would_mean;
    assert!(matches!(others, Resolution::Ambiguous(left) if left.len() == rivals - 1));
    assert!(plan.conflicts.iter().all(|conflict| conflict.would_mean == *others));
    Ok(())
}

fn open_prelude(files: usize) -> Result<()> {
    println!("a prelude that re-exports {files} modules, and then a missing file");
    let mut index = Index::new()?;
    let module = parse("from prelude * print");
    let prelude = numbered("pub from m# * ", 0..files);
    let start = Instant::now();
    for at in 0..files {
        index.set_file(&format!("m{at}"), &module)?;
    }
    index.set_file("prelude", &parse(&(prelude + "pub from numpy *")))?;
    let load = start.elapsed();

    let count_unused = |index: &mut Index| -> Result<usize> {
        (0..files).map(|at| Ok(index.unused_imports(&format!("m{at}"))?.len())).sum()
    };
    assert_eq!(timed("unused imports of every file", || count_unused(&mut index))?, 0);
    index.set_file("numpy", &[])?;

    // This takes about as long as loading, unless each module looks for the missing file afresh.
    assert_eq!(within(20 * load, "the same once it's there", || count_unused(&mut index))?, files);
    Ok(())
}
