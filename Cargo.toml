# files: legacy
[package]
name = "glue"
edition = "2024"

[lib]
path = "src/legacy.rs"

[workspace]

[dependencies]
camera_tracking = { path = "legacy" }
