// A store's folder, held open. A path may come to lead to another store, so the folder is looked up
// just once, here, and every file is then reached through it, wherever it's moved.
import file_details
import io

// `pages`, `catalog` and `stamp` are the names of those files in the folder.
pub type Home {
  pub readonly folder: io.Folder,
  pub readonly pages: Text,
  pub readonly catalog: Text,
  pub readonly stamp: Text,
  pub readonly had_catalog: Bool,  // when it was opened
}

// These two return none if there's no such folder.
pub fn open_to_read(path: Path) -> Home? {
  folder = io.Folder.open_to_read(path) catch io.Error { reason: :missing, .. } { return none }
  Home(path, folder)
}

pub fn open_to_edit(path: Path) -> Home? {
  folder = io.Folder.open_to_edit(path) catch io.Error { reason: :missing, .. } { return none }
  Home(path, folder)
}

pub fn open_or_create(path: Path) -> Home { Home(path, io.Folder.open_or_create(path)) }

fn Home.new(path: Path, take folder: io.Folder) -> Home {
  Home {
    had_catalog: folder.exists("catalog"),
    pages: follow(path, folder, "pages"),
    catalog: follow(path, folder, "catalog"),
    stamp: follow(path, folder, "stamp"),
    folder,
  }
}

// An open folder follows no links, but a store's file may be a link to another in its folder.
fn follow(path: Path, folder: io.Folder, name: Str) -> Text {
  if folder.stat(name)?.kind != :link { return name }
  file_details.resolve_inside_text(path, name, :follow)
}
