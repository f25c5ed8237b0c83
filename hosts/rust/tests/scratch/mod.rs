//! A campus on the real disk, for one test to use.

use std::fs;
use std::path::{Path, PathBuf};

/// It's removed when it's dropped, along with anything that was put beside it.
pub struct Campus {
    parent: PathBuf,
    folder: PathBuf,
}

impl Campus {
    /// Makes an empty campus. Tests run at the same time, so each in a file needs its own `name`.
    pub fn new(name: &str) -> Campus {
        let parent = Path::new(env!("CARGO_TARGET_TMPDIR"))
            .join(env!("CARGO_CRATE_NAME"))
            .join(name);
        let folder = parent.join("campus");
        let _ = fs::remove_dir_all(&parent);
        fs::create_dir_all(&folder).unwrap();
        Campus { parent, folder }
    }

    pub fn folder(&self) -> &str {
        self.folder.to_str().unwrap()
    }

    /// Makes the folders that lead to `path`, and returns it in full.
    pub fn place(&self, path: &str) -> PathBuf {
        let place = self.folder.join(path);
        fs::create_dir_all(place.parent().unwrap()).unwrap();
        place
    }

    pub fn write(&self, path: &str, text: &str) {
        fs::write(self.place(path), text).unwrap();
    }
}

impl Drop for Campus {
    fn drop(&mut self) {
        let _ = fs::remove_dir_all(&self.parent);
    }
}
