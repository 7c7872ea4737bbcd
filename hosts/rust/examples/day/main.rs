//! Times an editor server's working day.
//!
//! Its arguments are the number of files (20,000), of keystrokes (5,000) and of days (1). With the
//! word `members`, most imported names are written as members. Only the index's calls are timed, and
//! not the making of their input. Standard output gets a digest of all the answers, so that two
//! builds can be compared, and standard error gets the times.

mod made_up;

use editor::Result;
use made_up::{path_of, Project, Rng, Source, PACKAGES};
use std::collections::BTreeMap;
use std::hash::{Hash, Hasher};
use std::time::{Duration, Instant};
use stet_scopeindex::{stet, Index, QueryError};

const KEYSTROKES_IN_ONE_FILE: usize = 20;

fn main() -> Result<()> {
    let has_members = std::env::args().any(|word| word == "members");
    let numbers = || std::env::args().filter(|word| word != "members");
    let argument = |at, default| numbers().nth(at).map_or(Ok(default), |word| word.parse());
    let (files, keystrokes, days) = (argument(1, 20_000)?, argument(2, 5_000)?, argument(3, 1)?);
    if files < 20 * PACKAGES {
        return Err(format!("the project needs {} files", 20 * PACKAGES).into());
    }

    let mut log = Log::default();
    for _ in 0..days {
        let mut day =
            Day { index: Index::new()?, project: Project::new(files, has_members), log: &mut log };
        day.open()?;
        day.work(keystrokes)?;
    }

    log.print();
    Ok(())
}

struct Day<'a> {
    index: Index,
    project: Project,
    log: &'a mut Log,
}

impl Day<'_> {
    fn open(&mut self) -> Result<()> {
        let files: Vec<_> = self.project.files().collect();
        for &file in &files {
            self.write("load a file", file)?;
        }
        self.write_indexes("load a file")?;

        for file in files {
            let path = path_of(file);
            self.log.ask("its unused imports", || self.index.unused_imports(&path))?;
        }
        Ok(())
    }

    fn work(&mut self, keystrokes: usize) -> Result<()> {
        let mut rng = Rng(1);
        let mut file = 0;
        for key in 0..keystrokes {
            if key % KEYSTROKES_IN_ONE_FILE == 0 {
                file = self.project.any_file(&mut rng);
            }

            self.project.type_in(file, key % 10 == 9);
            let (path, source) = (path_of(file), self.write("keystroke: replace", file)?);
            let cursor = source.uses[rng.below(source.uses.len())];
            let index = &mut self.index;
            self.log.ask("keystroke: jump", || index.definition_at(&path, cursor))?;
            self.log.ask("keystroke: unused imports", || index.unused_imports(&path))?;

            if key % 100 == 50 {
                self.ask_about_a_symbol(key / 100, &path, &source)?;
            }
            if key % 1000 == 999 {
                self.switch_branch(&mut rng)?;
            }
        }
        Ok(())
    }

    fn ask_about_a_symbol(&mut self, turn: usize, path: &str, source: &Source) -> Result<()> {
        let (home, popular) = (path_of(0), self.project.source(0).export);
        let (index, log) = (&mut self.index, &mut *self.log);

        // Some of the new names are taken, by a local or a builtin.
        let name = ["fresh_name", "value", "another_name", "print"][turn / 10 % 4];
        match turn % 10 {
            0 | 2 | 4 => log.ask("uses of an export", || index.uses_at(path, source.export)),
            6 => log.ask("uses of a popular export", || index.uses_at(&home, popular)),
            1 | 5 | 8 => log.ask("rename a local", || index.rename_at(path, source.local, name)),
            3 | 7 => log.ask("rename an export", || index.rename_at(path, source.export, name)),
            _ => log.ask("rename a popular export", || index.rename_at(&home, popular, name)),
        }
    }

    /// Replaces, adds and removes one file in twenty.
    fn switch_branch(&mut self, rng: &mut Rng) -> Result<()> {
        const JOB: &str = "switch branch: a file";
        for turn in 0..self.project.files().count() / 20 {
            let file = if turn % 4 == 0 { self.project.add() } else { self.project.any_file(rng) };
            if turn % 4 == 1 {
                let path = path_of(file);
                self.project.remove(file);
                self.log.time(JOB, || self.index.remove_file(&path))?;
            } else {
                self.project.rewrite(file);
                self.write(JOB, file)?;
            }
        }
        self.write_indexes(JOB)
    }

    fn write(&mut self, job: &'static str, file: usize) -> Result<Source> {
        let (path, source) = (path_of(file), self.project.source(file));
        self.log.time(job, || self.index.set_file(&path, &source.scopes))?;
        Ok(source)
    }

    fn write_indexes(&mut self, job: &'static str) -> Result<()> {
        for (path, scopes) in self.project.indexes() {
            self.log.time(job, || self.index.set_file(&path, &scopes))?;
        }
        Ok(())
    }
}

#[derive(Default)]
struct Log {
    jobs: BTreeMap<&'static str, (u32, Duration)>,
    digest: Fnv,
}

impl Log {
    fn time<T>(&mut self, job: &'static str, call: impl FnOnce() -> T) -> T {
        let start = Instant::now();
        let result = call();
        let elapsed = start.elapsed();
        let (calls, total) = self.jobs.entry(job).or_default();
        (*calls, *total) = (*calls + 1, *total + elapsed);
        result
    }

    fn ask<T: Hash>(
        &mut self,
        job: &'static str,
        call: impl FnOnce() -> std::result::Result<T, stet::Error<QueryError>>,
    ) -> Result<()> {
        match self.time(job, call) {
            Ok(answer) => answer.hash(&mut self.digest),
            Err(stet::Error::Failed(refusal)) => refusal.hash(&mut self.digest),
            Err(error) => return Err(error.into()),
        }
        Ok(())
    }

    fn print(&self) {
        for (job, (calls, total)) in &self.jobs {
            eprintln!("{total:>10.1?} = {calls:>7} x {:>8.1?}  {job}", *total / *calls);
        }

        let total: Duration = self.jobs.values().map(|(_, total)| *total).sum();
        let status = std::fs::read_to_string("/proc/self/status").unwrap_or_default();
        let peak = status.lines().find_map(|line| line.strip_prefix("VmHWM:")).unwrap_or("?");
        eprintln!("{total:>10.1?} in all, with a peak of {}", peak.trim());
        println!("{:016x}", self.digest.finish());
    }
}

/// The standard hasher may change between versions of Rust, and the digest mustn't.
#[derive(Default)]
struct Fnv(u64);

impl Hasher for Fnv {
    fn write(&mut self, bytes: &[u8]) {
        for &byte in bytes {
            self.0 = (self.0 ^ u64::from(byte)).wrapping_mul(0x100_0000_01b3);
        }
    }

    fn finish(&self) -> u64 {
        self.0
    }
}
