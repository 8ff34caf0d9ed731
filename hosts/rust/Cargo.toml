[package]
name = "practice"
version = "0.1.0"
edition = "2021"

[dependencies]
stet_encore = { path = "../../dist/rust" }
