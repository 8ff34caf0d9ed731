#!/bin/sh
# Holds the hardest wishes on the demo in eight-counts, and drawn ones, to ten seconds and 1 GB. Run it
# from the project's top.
set -e

stet build --lib rust encore.stet -o dist/rust
cargo test --release --offline --manifest-path hosts/rust/Cargo.toml --test speed -- --ignored
