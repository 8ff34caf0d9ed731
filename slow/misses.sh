#!/bin/sh
# Counts the routes that a limit on plays misses, on all the tunes that README.md speaks of. Run it
# from the project's top.
set -e

stet build --lib rust encore.stet -o dist/rust
cargo test --release --offline --manifest-path hosts/rust/Cargo.toml --test plays -- --ignored
