[package]
name = "normalize-scans"
version = "0.1.0"
edition = "2021"

[dependencies]
stet_pathlength = { path = "../../dist/rust" }
