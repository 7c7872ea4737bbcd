//! What the examples `scale` and `packages` share, to write large projects and time jobs on them.

use crate::Result;
use std::ops::Range;
use std::time::{Duration, Instant};

/// Returns a copy of `item` for each number, with that number for `#`.
pub fn numbered(item: &str, numbers: Range<usize>) -> String {
    numbers.map(|at| item.replace('#', &at.to_string())).collect()
}

/// Returns a job's answer, and how long it took.
pub fn measure<T>(job: impl FnOnce() -> T) -> (T, Duration) {
    let start = Instant::now();
    (job(), start.elapsed())
}

/// Prints how long a job takes, however long that is.
pub fn timed<T>(label: &str, job: impl FnOnce() -> T) -> T {
    report(label, job).0
}

/// Does the same, and fails if the job is too slow. It gets three tries, since the machine may be
/// busy.
pub fn within<T, E>(
    limit: Duration,
    label: &str,
    mut job: impl FnMut() -> std::result::Result<T, E>,
) -> Result<T>
where
    E: Into<Box<dyn std::error::Error>>,
{
    for _ in 0..3 {
        let (outcome, time) = report(label, &mut job);
        let answer = outcome.map_err(Into::into)?;
        if time < limit {
            return Ok(answer);
        }
    }
    Err(format!("{label} has to take less than {limit:.1?}").into())
}

fn report<T>(label: &str, job: impl FnOnce() -> T) -> (T, Duration) {
    let (answer, time) = measure(job);
    println!("  {time:>10.1?}  {label}");
    (answer, time)
}
