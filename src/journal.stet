// A store's four files, and the only way that they change.
//
//   pages    the pages' images, end to end, which are overwritten in place, and then the stamp
//   catalog  which pages hold each tube, and a digest of each page
//   stamp    the stamp again, which gives away an older pages file, or one that's cut short
//   journal  a change that's committed, but may not have reached the others yet
//
// Saving the journal, which is atomic, commits a change. The journal holds whole images, so
// applying it mends a torn page, and applying it twice does no harm. The caller has to hold the
// store's lock. view.stet reads the store, and view_older_stores.stet says what older ones lack.
import bytes
import io
import ./change { Change }
import ./damage { Damaged }
import ./home { Home }
import ./page { page_bytes }
import ./sealed_file {
  journal_name, read_journal, read_stamp, save_catalog, save_journal, save_stamp,
}
import ./view

// The disk failed after the change was committed.
pub data Unfinished { cause: io.Error }

pub Unfinished is Shown {
  fn text(self) -> Text {
    "the change is made, but for now it's only in the journal: {@cause}"
  }
}

pub fn commit(home: Home, change: Change) {
  claim before apply(_, applied) {
    any save_journal(_, saved) returned _ { identical(saved, applied) }
  }

  claim if succeeds {
    any apply(_, applied) returned _ { identical(applied, change) }
  }

  claim never uses files except [files.read, save_journal, apply]

  // The lock doesn't stop anyone from moving another store's files into the folder.
  if read_stamp(home) is some(found) and found != change.stamps?.before { fail Damaged.replaced }

  save_journal(home, change)
  apply(home, change) catch io.Error(cause) { fail Unfinished { cause } }
}

// Finishes the change that an earlier run committed, if there is one.
pub fn recover(home: Home) {
  claim before apply(_, applied) {
    any save_journal(_, saved) returned _ { identical(saved, applied) }
  }

  claim if succeeds {
    any read_journal(from) returned pending {
      identical(from, home)
        and if pending is some(found) {
          any apply(into, applied) returned _ {
            identical(into, home) and identical(applied, found)
          }
        }
    }
  }

  claim never uses files except [files.read, save_journal, apply]

  change = read_journal(home) else return
  view.check_journal(home, change)

  // That run may have been killed before its journal was durable.
  save_journal(home, change)
  apply(home, change)
}

fn apply(home: Home, change: Change) {
  // It never stops short of removing the journal, which is all that it removes.
  claim if succeeds { io.Folder.remove returned _ }
  claim before io.Folder.remove(folder, name, _) {
    identical(folder, home.folder) and name == journal_name
  }

  // The journal stays until all of its pages are written and synced, and its catalog is saved.
  claim before io.Folder.remove(_, _, _) { io.File.sync returned _ }
  claim before io.File.write_at(_, _, _) { io.File.sync never called }
  claim before io.File.sync(_) {
    every number, image in change.images { io.File.write_at(_, number * 512, image) returned _ }
  }

  claim before io.Folder.remove(_, _, _) {
    if change.catalog is some(new) {
      any save_catalog(into, saved) returned _ { identical(into, home) and identical(saved, new) }
    }
  }

  // By then, both copies of the stamp are the new one.
  claim before io.Folder.remove(_, _, _) {
    if change.stamps is some(stamps) {
      sealed_file.is_saved(home, home.stamp_name, bytes.encode(stamps.after))
        and any io.File.write_at(_, at, written) returned _ { is_stamp(change, at, written) }
    }
  }

  // Nothing else is written but the change's images, each in its own page's place.
  claim before io.File.write_at(_, at, written) {
    is_stamp(change, at, written)
      or any number, image in change.images { at == number * 512 and written == image }
  }

  // No page is cut off the file unless the change has an image for it.
  claim before io.File.resize(_, kept) {
    last io.File.size returned size
      and every number in kept / 512..size / 512 { change.images.has(number) }
  }

  pages = home.folder.open_to_write(home.pages_name)
  cut_back(pages, change)
  for number, image in change.images { pages.write_at(number * page_bytes, image) }
  if change.stamps is some(stamps) {
    pages.write_at(change.pages_after() * page_bytes, sealed_file.encode_stamp(stamps.after))
  }

  pages.sync()
  if change.catalog is some(new) { save_catalog(home, new) }
  if change.stamps is some(stamps) { save_stamp(home, stamps.after) }
  home.folder.remove(journal_name)
}

// If a sync failed after the file grew, the disk may lose that space even if it's written again.
// So this gives back whatever an earlier try added, along with the old stamp.
fn cut_back(pages: io.File, change: Change) {
  found = pages.size()
  if found <= change.pages_before * page_bytes { return }
  for number in change.pages_before..found / page_bytes {
    if not change.images.has(number) { fail Damaged.unlisted_pages }
  }

  pages.resize(change.pages_before * page_bytes)
}

// These bytes are the change's new stamp, and go just past its last page.
spec fn is_stamp(change: Change, at: Int, written: [u8]) -> Bool {
  change.stamps is some(stamps)
    and at == (change.catalog?.listed() else change.pages_before) * 512
    and sealed_file.unseal(written) == bytes.encode(stamps.after)
}
