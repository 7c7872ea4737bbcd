#!/bin/sh
# Builds the library as a Rust crate, and runs the Rust caller: its tests, its demo, and the largest
# projects. It runs in the package's folder.
set -eu

stet build --lib rust scopeindex.stet -o dist/rust
export CARGO_TARGET_DIR=tmp/cargo
cargo test --offline --quiet --manifest-path hosts/rust/Cargo.toml
cargo run --offline --quiet --manifest-path hosts/rust/Cargo.toml | diff - hosts/rust/demo.txt
cargo run --offline --quiet --manifest-path hosts/rust/Cargo.toml --release --example scale

# The digest covers every answer of a working day, as the first version of the index gave them.
digest=$(cargo run --offline --quiet --manifest-path hosts/rust/Cargo.toml --release --example day 1000 2000)
test "$digest" = 358ce4e1b885aa7a

# This one is for a day of members, as the index in plain/ gave them.
digest=$(cargo run --offline --quiet --manifest-path hosts/rust/Cargo.toml --release --example day members 1000 2000)
test "$digest" = 6f1b394802f13355
