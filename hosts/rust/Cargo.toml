[package]
name = "editor"
version = "0.1.0"
edition = "2021"

[dependencies]
stet_scopeindex = { path = "../../dist/rust" }
