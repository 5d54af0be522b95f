import system { FakeDisk }
import ./catalog { Catalog, Extent, TubeName }
import ./page { Image }
import ./samples { s }
import ./view { View }

with Fs, Disk, FileInfo, FileControl = FakeDisk.new()

// A change that leaves one tube with `count` pages, which are all filled with that number.
fn rewrite(count: u8) -> Change {
  extents = List.filled_by(count, number => Extent { number, slots: 1 })
  Change {
    pages_before: if count > 2 { 2 } else { 0 },
    images: Map.of(extents, extent => (extent.number, Image(List.filled(page_bytes, count)))),
    catalog: Catalog { tubes: Map.of_pairs([(TubeName("T1"), extents)]) },
  }
}

fn shows(change: Change) -> Bool {
  seen = View.open(s())
  seen.catalog == change.catalog
    and change.images.all((number, image) => seen.image(number) == image)
}

fn start() { commit(s(), rewrite(2)) }

test "a commit survives a power cut, and leaves no journal" {
  start()
  Disk.restart(each(0..10))
  expect shows(rewrite(2)) and io.list_names("s") == ["catalog", "pages"]
}

test "a power cut during a commit leaves all of it or none" {
  start()
  Disk.power_loss_after = each(0..22)
  commit(s(), rewrite(3)) catch _ {}
  Disk.restart(each(0..10))

  kept = if shows(rewrite(3)) { rewrite(3) } else { rewrite(2) }
  expect shows(kept)
  recover(s())
  expect shows(kept) and not io.exists("s/journal")
}

test "a change that is not yet applied is read from the journal" {
  start()
  save_journal(s(), rewrite(3))
  expect shows(rewrite(3))
}

test "a flipped bit in the catalog or the journal is noticed" {
  start()
  path = each("s/catalog", "s/journal")
  is_journal = path == "s/journal"
  if is_journal { save_journal(s(), rewrite(1)) }
  for at in 0..Fs.files[path].size {
    Fs.files[path][at] ^= 1
    if is_journal {
      expect View.open(s()) fails Damaged.in_journal
    } else {
      expect View.open(s()) fails Damaged.in_catalog
    }

    Fs.files[path][at] ^= 1
  }
}

test "pages with no catalog aren't an empty store" {
  start()
  io.remove("s/catalog")
  expect View.open(s()) fails Damaged.no_catalog
}

test "a journal mends a damaged catalog, if it has a new one" {
  start()
  Fs.files["s/catalog"][20] ^= 1
  save_journal(s(), Change { ..rewrite(3), catalog: none })
  expect recover(s()) fails Damaged.in_catalog

  save_journal(s(), rewrite(3))
  recover(s())
  expect shows(rewrite(3))
}

test "a change never cuts off a page that it doesn't write" {
  start()
  before = io.read("s/pages")
  expect apply(s(), rewrite(1)) fails Damaged.unlisted_pages
  expect io.read("s/pages") == before
}

test "a catalog that gives one page to two tubes is damage" {
  start()
  var shared = View.open(s()).catalog
  shared.tubes["T2"] = [Extent { number: 1, slots: 1 }]
  save_catalog(s(), shared)
  expect View.open(s()) fails Damaged.in_catalog
}
