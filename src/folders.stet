// Opens a store's folder. A command does that once, and reaches every file through it. So it keeps
// to one store, even if the folder is moved or a link to it is changed meanwhile.
import cli
import io

pub data NoStore { folder: Text }

pub fn to_read(store: cli.File) -> io.Folder {
  io.Folder.open_to_read(store.path()) catch io.Error { reason: :missing, .. } {
    fail NoStore { folder: store.path().display() }
  }
}

pub fn to_edit(store: cli.File) -> io.Folder {
  io.Folder.open_to_edit(store.path()) catch io.Error { reason: :missing, .. } {
    fail NoStore { folder: store.path().display() }
  }
}
