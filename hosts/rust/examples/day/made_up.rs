//! Makes up a large project. Each file is worked out from its number whenever it's needed, so
//! nearly all of the program's memory is the index's.

use stet_scopeindex::{
    Alias, Declaration, Import, Member, ModuleImport, QualifiedUse, Scope, Span, Use, Wildcard,
};

pub const PACKAGES: usize = 10;

/// The first two packages re-export each other, and so do the next three.
const CIRCLES: [(usize, usize); 5] = [(0, 1), (1, 0), (2, 3), (3, 4), (4, 2)];

#[rustfmt::skip]
const WORDS: [&str; 32] = [
    "i", "x", "n", "id", "key", "row", "out", "item", "name", "node", "path", "size", "value",
    "index", "count", "state", "error", "result", "buffer", "config", "parent", "context",
    "options", "request", "handler", "response", "callback", "position", "old_value",
    "connection", "next_token", "is_finished",
];

#[rustfmt::skip]
const BUILTINS: [&str; 24] = [
    "len", "int", "str", "Map", "None", "Some", "list", "true", "print", "range", "Error", "false",
    "String", "Object", "format", "assert", "Promise", "console", "parseInt", "undefined",
    "enumerate", "isinstance", "setTimeout", "ArithmeticError",
];

pub struct Rng(pub u64);

impl Rng {
    /// This is SplitMix64.
    pub fn below(&mut self, limit: usize) -> usize {
        self.0 = self.0.wrapping_add(0x9e37_79b9_7f4a_7c15);
        let mixed = (self.0 ^ (self.0 >> 30)).wrapping_mul(0xbf58_476d_1ce4_e5b9);
        let mixed = (mixed ^ (mixed >> 27)).wrapping_mul(0x94d0_49bb_1331_11eb);
        ((mixed ^ (mixed >> 31)) % limit as u64) as usize
    }

    fn pick<T: AsRef<str>>(&mut self, words: &[T]) -> String {
        words[self.below(words.len())].as_ref().into()
    }
}

/// Each count says how often that has happened to the file.
#[derive(Clone, Default)]
struct History {
    rewrites: usize,
    keystrokes: usize,
    export_changes: usize,
    is_removed: bool,
}

pub struct Project {
    histories: Vec<History>,
    /// Whether five imports in six are of whole modules, and one use of a local in four has a field.
    has_members: bool,
}

/// A file's scopes, and the offsets of some of its names.
#[derive(Default)]
pub struct Source {
    pub scopes: Vec<Scope>,
    pub uses: Vec<u32>,
    pub export: u32,
    pub local: u32,
    size: u32,
}

pub fn path_of(file: usize) -> String {
    format!("packages/p{}/src/{}_{file}.ts", file % PACKAGES, WORDS[file / 7 % WORDS.len()])
}

fn index_of(package: usize) -> String {
    format!("packages/p{package}/index.ts")
}

/// Most files use the first export of file 0. A few exports have a name that others have too.
fn export_name(file: usize, at: usize) -> String {
    let mut rng = Rng((file * 32 + at) as u64);
    match (at, rng.below(20)) {
        (1, 0) => format!("init_{}", rng.pick(&WORDS)),
        _ => format!("{}_{}{file:x}_{at}", rng.pick(&WORDS), rng.pick(&WORDS[..16])),
    }
}

impl Project {
    pub fn new(files: usize, has_members: bool) -> Self {
        Project { histories: vec![History::default(); files], has_members }
    }

    pub fn files(&self) -> impl Iterator<Item = usize> + '_ {
        (0..self.histories.len()).filter(|&file| !self.histories[file].is_removed)
    }

    /// Returns any file but the one that declares the popular export.
    pub fn any_file(&self, rng: &mut Rng) -> usize {
        loop {
            let file = 1 + rng.below(self.histories.len() - 1);
            if !self.histories[file].is_removed {
                return file;
            }
        }
    }

    pub fn add(&mut self) -> usize {
        self.histories.push(History::default());
        self.histories.len() - 1
    }

    pub fn remove(&mut self, file: usize) {
        self.histories[file].is_removed = true;
    }

    pub fn rewrite(&mut self, file: usize) {
        self.histories[file].rewrites += 1;
    }

    pub fn type_in(&mut self, file: usize, changes_an_export: bool) {
        self.histories[file].keystrokes += 1;
        self.histories[file].export_changes += usize::from(changes_an_export);
    }

    pub fn indexes(&self) -> impl Iterator<Item = (String, Vec<Scope>)> + '_ {
        (0..PACKAGES).map(|package| {
            let own = self.files().filter(|file| file % PACKAGES == package).map(path_of);
            let others = CIRCLES.iter().filter(|pair| pair.0 == package);
            let mut source = Source { scopes: vec![Scope::default()], ..Source::default() };
            for path in own.chain(others.map(|pair| index_of(pair.1))) {
                source.add_wildcard(path, true);
            }
            (index_of(package), source.scopes)
        })
    }

    pub fn source(&self, file: usize) -> Source {
        let history = &self.histories[file];
        let mut rng = Rng((file + (history.rewrites << 32)) as u64);
        let mut source = Source { scopes: vec![Scope::default()], ..Source::default() };
        let mut outer = self.add_imports(file, &mut rng, &mut source);
        if file % 100 == 37 {
            source.add_wildcard(index_of(file % PACKAGES), true);
        }

        for at in 0..10 + rng.below(21) {
            let mut name = export_name(file, at);
            if at == 5 && history.export_changes > 0 {
                name += &history.export_changes.to_string();
            }
            outer.push(name.clone());
            let start = source.declare(0, name, true);
            if at == 0 {
                source.export = start;
            }
        }

        let is_generated = file % 4000 == 1999;
        let uses = if is_generated { 50_000 } else { 100 + rng.below(401) };
        let scopes = if is_generated { 2000 } else { 24 + rng.below(25) };
        source.add_use(0, "typing"[..1 + history.keystrokes % 6].into());
        source.add_bodies(scopes, uses, &outer, self.has_members, &mut rng);
        source
    }

    /// Returns the names that the file goes on to use, which leave some of its imports unused.
    fn add_imports(&self, file: usize, rng: &mut Rng, source: &mut Source) -> Vec<String> {
        let has_wildcards = rng.below(2) == 0;
        let mut names = vec![];
        for turn in 0..if has_wildcards { 3 + rng.below(2) } else { 12 } {
            let is_popular = turn == 0 && file % 8 != 0;
            let is_direct = !is_popular && rng.below(8) == 0;
            let mut from = if is_popular { 0 } else { rng.below(self.histories.len()) };
            let path = if is_direct { path_of(from) } else { index_of(from % PACKAGES) };
            let mut wanted = vec![export_name(from, if is_popular { 0 } else { rng.below(10) })];
            if has_wildcards {
                for _ in 0..4 {
                    from += if is_direct { 0 } else { PACKAGES * rng.below(3) };
                    wanted.push(export_name(from, rng.below(10)));
                }
            }
            if self.has_members && rng.below(6) != 0 {
                let name = format!("{}_lib{turn}", rng.pick(&WORDS));
                wanted = wanted.iter().map(|member| format!("{name}.{member}")).collect();
                let whole =
                    ModuleImport { path, span: source.span(&name), name, is_exported: false };
                source.scopes[0].module_imports.push(whole);
            } else if has_wildcards {
                source.add_wildcard(path, false);
            } else {
                let (name, span) = (wanted[0].clone(), source.span(&wanted[0]));
                let alias = (rng.below(20) == 0).then(|| {
                    wanted[0] = format!("my_{}", rng.pick(&WORDS));
                    Alias { name: wanted[0].clone(), span: source.span(&wanted[0]) }
                });
                source.scopes[0].imports.push(Import {
                    path,
                    name,
                    span,
                    alias,
                    is_exported: false,
                });
            }
            if is_popular || rng.below(8) != 0 {
                names.extend(wanted);
            }
        }
        names
    }
}

impl Source {
    fn span(&mut self, word: &str) -> Span {
        let span = Span { start: self.size, end: self.size + word.len() as u32 };
        self.size = span.end + 12;
        span
    }

    fn add_wildcard(&mut self, path: String, is_exported: bool) {
        let span = self.span("*");
        self.scopes[0].wildcards.push(Wildcard { path, span, is_exported });
    }

    fn declare(&mut self, scope: usize, name: String, is_exported: bool) -> u32 {
        let span = self.span(&name);
        self.scopes[scope].declarations.push(Declaration { name, span, is_exported });
        span.start
    }

    fn add_use(&mut self, scope: usize, name: String) {
        if let Some((first, member)) = name.split_once('.') {
            let span = self.span(first);
            let members = vec![Member { name: member.into(), span: self.span(member) }];
            self.uses.push(members[0].span.start);
            self.scopes[scope].qualified_uses.push(QualifiedUse {
                name: first.into(),
                span,
                members,
            });
            return;
        }

        let span = self.span(&name);
        self.uses.push(span.start);
        self.scopes[scope].uses.push(Use { name, span });
    }

    /// A fifth of the uses are builtins, two fifths are locals, and the rest are from the top level.
    fn add_bodies(
        &mut self,
        scopes: usize,
        uses: usize,
        outer: &[String],
        has_fields: bool,
        rng: &mut Rng,
    ) {
        let (mut open, mut locals) = (vec![(0, 0)], vec![]);
        for scope in 1..=scopes {
            while open.len() > 1 && (open.len() > 5 || rng.below(2) == 0) {
                locals.truncate(open.pop().map_or(0, |(_, visible)| visible));
            }
            let parent = open.last().map(|&(parent, _)| parent);
            self.scopes.push(Scope { parent, ..Scope::default() });
            open.push((scope, locals.len()));

            let first = rng.below(WORDS.len());
            for at in 0..1 + rng.below(3) {
                locals.push(WORDS[(first + 11 * at) % WORDS.len()]);
                self.local = self.declare(scope, locals[locals.len() - 1].into(), false);
            }

            let share = uses.saturating_sub(self.uses.len()) / (scopes + 1 - scope);
            for _ in 0..if scope == scopes { share } else { rng.below(2 * share + 1) } {
                let name = match rng.below(5) {
                    0 => rng.pick(&BUILTINS),
                    1 if has_fields && rng.below(2) == 0 => {
                        rng.pick(&locals) + "." + &rng.pick(&WORDS)
                    }
                    1 | 2 => rng.pick(&locals),
                    _ => rng.pick(outer),
                };
                self.add_use(scope, name);
            }
        }
    }
}
