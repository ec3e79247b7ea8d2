[package]
name = "host"
version = "0.1.0"
edition = "2021"

[[bin]]
name = "host"
path = "host.rs"

[dependencies]
stet_names = { path = "../dist/rust" }
