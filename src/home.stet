// A store's folder, held open. A path may come to lead to another store, so the folder is looked up
// just once, here, and every file is then reached through it, wherever it's moved.
import file_details
import io

pub type Home {
  pub readonly folder: io.Folder,
  pub readonly pages_name: Text,
  pub readonly catalog_name: Text,
  pub readonly stamp_name: Text,
  pub readonly had_catalog: Bool,  // when it was opened
}

// Only `creating` makes the folder if it's missing.
pub type Purpose = reading | changing | creating

// The folder is missing, or nothing has been loaded into it.
pub data NoStore {}

pub NoStore is Shown {
  fn text(self) -> Text { "there's no store in that folder" }
}

pub fn open(path: Path, purpose: Purpose) -> Home {
  folder = match purpose {
    :reading => io.Folder.open_to_read(path) catch io.Error { reason: :missing, .. } {
      fail NoStore {}
    }
    :changing => io.Folder.open_to_edit(path) catch io.Error { reason: :missing, .. } {
      fail NoStore {}
    }
    :creating => io.Folder.open_or_create(path)
  }

  Home(path, folder)
}

// Opens the store and reads a command's input. The store comes first, since another may take its
// place while the input is read. But if there's no folder yet, the input does, so that one that's
// refused is reported first, and makes no folder.
pub fn open_with_input<T: Owned, E>(
  path: Path,
  purpose: Purpose,
  read_input: fn() -> T fails E,
) -> (Home, T) {
  existing = open_or_none(path, purpose)
  input = read_input()
  (existing else open(path, purpose), input)
}

// Returns none if there's no such folder, and never makes one.
fn open_or_none(path: Path, purpose: Purpose) -> Home? {
  if purpose is :creating and not io.exists(path) { return none }
  some(open(path, purpose)) catch NoStore(_) { none }
}

fn Home.new(path: Path, take folder: io.Folder) -> Home {
  Home {
    had_catalog: folder.exists("catalog"),
    pages_name: follow(path, folder, "pages"),
    catalog_name: follow(path, folder, "catalog"),
    stamp_name: follow(path, folder, "stamp"),
    folder,
  }
}

// An open folder follows no links, but a store's file may be a link to another in its folder.
fn follow(path: Path, folder: io.Folder, name: Str) -> Text {
  if folder.stat(name)?.kind != :link { return name }
  file_details.resolve_inside_text(path, name, :follow)
}
