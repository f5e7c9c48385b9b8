//! Makes real folders for the tests. They run at the same time, so each needs its own name.

use std::fs;
use std::path::{Path, PathBuf};

/// Returns an empty folder, with nothing left from an earlier run.
pub fn new_folder(name: impl AsRef<Path>) -> PathBuf {
    let folder = Path::new(env!("CARGO_TARGET_TMPDIR")).join(name);
    if folder.exists() {
        fs::remove_dir_all(&folder).unwrap();
    }
    fs::create_dir_all(&folder).unwrap();
    folder
}
