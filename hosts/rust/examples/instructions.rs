//! Checks that listing a file's unused imports takes no more instructions than it should.
//! An editor asks at every keystroke, and a clock is too noisy to show that it's a quarter slower.
//! Valgrind does the counting, and the limits are for x86-64 with AVX2.

use editor::{parser::parse, timing::numbered, Result};
use std::process::Command;
use stet_scopeindex::Index;

/// A file that's `first`, and then some copies of `item`, each with its own number for `#`. It has
/// this many `unused` imports, and `limit` is the instructions that it may take to find them.
struct Job {
    first: &'static str,
    item: &'static str,
    copies: usize,
    unused: usize,
    limit: u64,
}

/// The limits are what a1c3e84 took.
const JOBS: &[Job] = &[
    Job { first: "", item: "from f# * x# ", copies: 4_000, unused: 0, limit: 282_000_000 },
    Job { first: "", item: "import a as m# m#.x ", copies: 20_000, unused: 0, limit: 640_000 },
];

fn main() -> Result<()> {
    if let Some(job) = std::env::args().nth(1) {
        return run(&JOBS[job.parse::<usize>()?]);
    }

    println!("instructions to list unused imports, and their limits");
    let mut failures = 0;
    for (at, Job { first, item, copies, limit, .. }) in JOBS.iter().enumerate() {
        let count = count_instructions(at)?;
        let verdict = if count > *limit { "TOO SLOW: " } else { "" };
        println!("  {count:>10} {limit:>10}  {verdict}`{first}{item}` {copies} times");
        failures += usize::from(count > *limit);
    }
    if failures > 0 {
        return Err(format!("{failures} jobs take too many instructions").into());
    }
    Ok(())
}

/// Runs this program again under Valgrind, for one job.
fn count_instructions(job: usize) -> Result<u64> {
    let output = Command::new("valgrind")
        .args(["--tool=callgrind", "--toggle-collect=counted", "--callgrind-out-file=/dev/null"])
        .arg(std::env::current_exe()?)
        .arg(job.to_string())
        .output()?;
    let log = String::from_utf8(output.stderr)?;
    let count = log.lines().find_map(|line| line.split_once("Collected : ")?.1.parse().ok());
    count.filter(|&count| output.status.success() && count > 0).ok_or(log.into())
}

fn run(job: &Job) -> Result<()> {
    let mut index = Index::new()?;
    index.set_file("a", &parse("pub def x"))?;
    for at in 0..4_000 {
        index.set_file(&format!("f{at}"), &parse(&format!("pub def x{at}")))?;
    }
    let text = job.first.to_owned() + &numbered(job.item, 0..job.copies);
    index.set_file("main", &parse(&text))?;

    assert_eq!(counted(&mut index)?, job.unused);
    Ok(())
}

/// Valgrind finds this by its name, and counts only what it does.
#[no_mangle]
#[inline(never)]
fn counted(index: &mut Index) -> Result<usize> {
    Ok(index.unused_imports("main")?.len())
}
