//! Checks that listing a file's unused imports takes no more instructions than it should.
//! An editor asks at every keystroke, and a clock is too noisy to show that it's a quarter slower.
//! Valgrind does the counting, and the limits are for x86-64 with AVX2.

use editor::{parser::parse, timing::numbered, Result};
use std::process::Command;
use stet_scopeindex::Index;

/// A file that's some copies of `item`, each with its own number for `#`. It has this many `unused`
/// imports, and `limit` is the instructions that it may take to find them.
struct Job {
    item: &'static str,
    copies: usize,
    unused: usize,
    limit: u64,
}

/// Each kind of import is needed, unused, re-exported and in inner scopes. The two largest jobs may
/// take what they did at a1c3e84. The others get 5% more than that, since each index's hashes are
/// random, and any edit moves the compiler's code a little.
const JOBS: &[Job] = &[
    // Wildcards
    Job { item: "from f# * x# ", copies: 4_000, unused: 0, limit: 282_000_000 },
    Job { item: "from f# * ", copies: 1_000, unused: 1_000, limit: 463_000 },
    Job { item: "from f# * y# ", copies: 1_000, unused: 1_000, limit: 34_400_000 },
    Job { item: "from f# * builtin# ", copies: 1_000, unused: 1_000, limit: 763_000 },
    Job { item: "from gone# * y# ", copies: 1_000, unused: 0, limit: 34_000_000 },
    Job { item: "from hub# * x# ", copies: 1_000, unused: 0, limit: 69_600_000 },
    Job { item: "from f# * rival# from r * ", copies: 300, unused: 300, limit: 26_000_000 },
    Job { item: "from a * y# ", copies: 1_000, unused: 0, limit: 604_000 },
    Job { item: "pub from f# * x# ", copies: 1_000, unused: 0, limit: 31_500 },
    Job { item: "{ from f# * x# ", copies: 1_000, unused: 0, limit: 1_960_000 },
    // Module imports
    Job { item: "import a as m# m#.x ", copies: 20_000, unused: 0, limit: 630_000 },
    Job { item: "import a as m# ", copies: 1_000, unused: 1_000, limit: 534_000 },
    Job { item: "pub import a as m# ", copies: 1_000, unused: 0, limit: 37_200 },
    Job { item: "{ import a as m# m#.x } ", copies: 1_000, unused: 0, limit: 827_000 },
    // Named imports
    Job { item: "from a y# y# ", copies: 1_000, unused: 0, limit: 25_100 },
    Job { item: "from a y# ", copies: 1_000, unused: 1_000, limit: 525_000 },
    Job { item: "pub from a y# ", copies: 1_000, unused: 0, limit: 23_000 },
    Job { item: "{ from a y# y# } ", copies: 1_000, unused: 0, limit: 1_150_000 },
    Job { item: "pub from f# * from f# x# x# ", copies: 1_000, unused: 1_000, limit: 17_600_000 },
];

fn main() -> Result<()> {
    if let Some(job) = std::env::args().nth(1) {
        return run(&JOBS[job.parse::<usize>()?]);
    }

    // A busy machine doesn't change a count, so the jobs run side by side.
    let threads: Vec<_> = (0..JOBS.len())
        .map(|at| std::thread::spawn(move || count_fairly(at).map_err(|error| error.to_string())))
        .collect();

    println!("instructions to list unused imports, and their limits");
    let mut failures = 0;
    for (Job { item, copies, limit, .. }, thread) in JOBS.iter().zip(threads) {
        let count = thread.join().map_err(|_| "counting panicked")??;
        let verdict = if count > *limit { "TOO SLOW: " } else { "" };
        println!("  {count:>10} {limit:>10}  {verdict}`{item}` {copies} times");
        failures += usize::from(count > *limit);
    }
    if failures > 0 {
        return Err(format!("{failures} jobs take too many instructions").into());
    }
    Ok(())
}

/// A job that's over its limit gets a second try, in case its hashes were unlucky.
fn count_fairly(job: usize) -> Result<u64> {
    let count = count_instructions(job)?;
    if count > JOBS[job].limit {
        return count_instructions(job);
    }
    Ok(count)
}

/// Runs this program again under Valgrind, for one job.
fn count_instructions(job: usize) -> Result<u64> {
    let output = Command::new("valgrind")
        .args(["--tool=callgrind", "--toggle-collect=counted", "--callgrind-out-file=/dev/null"])
        .arg(std::env::current_exe()?)
        .arg(job.to_string())
        .output()?;
    let log = String::from_utf8(output.stderr)?;
    let count = log.lines().find_map(|line| line.split_once("Collected : ")?.1.parse().ok());
    count.filter(|&count| output.status.success() && count > 0).ok_or(log.into())
}

fn run(job: &Job) -> Result<()> {
    let mut index = Index::new()?;
    let mut write = |path: &str, text: &str| index.set_file(path, &parse(text));
    write("a", &format!("pub def x {}", numbered("pub def y# ", 0..1_000)))?;
    for path in ["r", "s"] {
        write(path, &numbered("pub def rival# ", 0..1_000))?;
    }
    for at in 0..job.copies.min(4_000) {
        write(&format!("f{at}"), &format!("pub def x{at}"))?;
        write(&format!("hub{at}"), &format!("pub from f{at} *"))?;
    }
    write("main", &numbered(job.item, 0..job.copies))?;

    assert_eq!(counted(&mut index)?, job.unused);
    Ok(())
}

/// Valgrind finds this by its name, and counts only what it does.
#[no_mangle]
#[inline(never)]
fn counted(index: &mut Index) -> Result<usize> {
    Ok(index.unused_imports("main")?.len())
}
