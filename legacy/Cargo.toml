[package]
name = "camera_tracking"
version = "1.0.0"
edition = "2024"
