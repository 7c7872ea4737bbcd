#!/bin/sh
# Builds the library as a Rust crate, and runs the Rust caller: its tests, README.md's programs, its
# demo, and the largest projects. It runs in the package's folder.
set -eu

stet build --lib rust scopeindex.stet -o dist/rust
export CARGO_TARGET_DIR=tmp/cargo
cargo test --offline --quiet --manifest-path hosts/rust/Cargo.toml
cargo run --offline --quiet --manifest-path hosts/rust/Cargo.toml | diff - hosts/rust/demo.txt
cargo run --offline --quiet --manifest-path hosts/rust/Cargo.toml --release --example scale
cargo run --offline --quiet --manifest-path hosts/rust/Cargo.toml --release --example packages

if command -v valgrind > /dev/null && grep -qsw avx2 /proc/cpuinfo; then
  cargo run --offline --quiet --manifest-path hosts/rust/Cargo.toml --release --example instructions
else
  echo "no instructions were counted, since that takes Valgrind and AVX2" >&2
fi

# The digest covers every answer of a working day, as the index in plain/ gave them.
digest=$(cargo run --offline --quiet --manifest-path hosts/rust/Cargo.toml --release --example day 1000 2000)
test "$digest" = c905744069191937

# This one is for a day of members.
digest=$(cargo run --offline --quiet --manifest-path hosts/rust/Cargo.toml --release --example day members 1000 2000)
test "$digest" = d061d54c15bb0dc5
