// Files with no name, on a store's disk. The system frees one when its command ends or is killed.
import io
import ./manifest

// A new file has this name for a moment, while it's still empty. Any command may remove the name at
// any time, since the one that made the file has it open.
const file_name = ".put-input"

// The library's `create_unnamed` takes a path, which may have come to lead to another store.
pub fn create(folder: io.Folder) -> io.File {
  // So a kill can't leave anybody's details behind.
  claim if succeeds {
    after io.Folder.create_new(_, name) returned _ { io.Folder.remove(folder, name) returned _ }
  }

  claim before io.Folder.create_new(_, _, replacing, mode) {
    replacing == manifest.file_name and mode == 0o600
  }

  loop {
    // It gets the manifest's permissions, or is private if that has just been lost.
    file = folder.create_new(
      file_name,
      replacing: manifest.file_name,
      mode: 0o600,
    ) catch io.Error { reason: :exists, .. } {
      remove_name(folder)
      continue
    }

    remove_name(folder)
    return file
  }
}

pub fn remove_name(folder: io.Folder) { folder.remove(file_name, durable: false) }
