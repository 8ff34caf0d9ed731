#!/bin/sh
# Compares routes with those of a finer search, on all the takes that README.md speaks of. Run it
# from the project's top.
set -e

stet build --lib rust encore.stet -o dist/rust
cargo test --release --offline --manifest-path hosts/rust/Cargo.toml --test smoothness -- --ignored
