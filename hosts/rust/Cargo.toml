[package]
name = "print-labels"
version = "0.1.0"
edition = "2021"

[dependencies]
stet_patchlabels = { path = "../../dist/rust" }
