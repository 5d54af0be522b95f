// A store that has lost a whole file, or has one from an older copy or another store.
import io
import system { FakeDisk }
import /src/damage { Damaged }
import /src/journal
import /src/reading { Reading }
import /src/samples { s, wall }
import /src/store {
  Request, backups_of, correct, expect_damaged, fetch, fetch_all, files, leave_unfinished, load_one,
  profile, remove_stamps, rescan_one, restore, thinnest, tubes,
}

with Fs, Disk, FileInfo, FileControl = FakeDisk.new()

test "a journal from before a load is reported, and isn't applied" {
  load_one("A", 0, wall(8))
  is_load = each(true, false)
  leave_unfinished(() => {
    if is_load { load_one("A", 8, wall(8)) } else { _ = correct(s(), "A", 0, :missing) }
  })

  older = io.read("s/journal")

  // This either lengthens the page that's in the journal, or adds a page.
  if each(true, false) {
    load_one("A", profile("A").size, wall(8))
  } else {
    load_one("B", 0, wall(8))
  }

  before = (io.read("s/pages"), io.read("s/catalog"))
  io.save("s/journal", older)
  expect correct(s(), "A", 1, :missing) fails Damaged.old_journal
  expect load_one("C", 0, wall(1)) fails Damaged.old_journal
  expect tubes(s()) fails Damaged.old_journal
  expect (io.read("s/pages"), io.read("s/catalog")) == before
}

test "a journal from before a correction is reported, and doesn't undo it" {
  load_one("A", 0, wall(8))
  leave_unfinished(() => { _ = correct(s(), "A", 0, :missing) })
  older = io.read("s/journal")
  _ = correct(s(), "A", 1, :measured(900))

  io.save("s/journal", older)
  expect correct(s(), "A", 2, :missing) fails Damaged
  io.remove("s/journal")
  expect profile("A")[..3] == [:missing, :measured(900), :measured(2102)]
}

test "a catalog from before a split is reported, and the split's readings are kept" {
  load_one("A", 0, wall(3000))
  for position in 1200..1205 { _ = correct(s(), "A", position, :measured(900)) }
  older = io.read("s/catalog")
  expect correct(s(), "A", 1205, :measured(900)).action == :split

  pages = io.read("s/pages")
  io.save("s/catalog", older)
  expect correct(s(), "A", 0, :missing) fails Damaged.unlisted_pages
  expect load_one("B", 0, wall(1)) fails Damaged.unlisted_pages
  expect io.read("s/pages") == pages
}

test "a page that has grown since the catalog was copied is reported, and isn't overwritten" {
  load_one("A", 0, wall(8))
  older = io.read("s/catalog")
  load_one("A", 8, wall(8))
  io.save("s/catalog", older)
  expect fetch(s(), "A") fails Damaged.mixed_files

  remove_stamps()
  pages = io.read("s/pages")
  expect_damaged(0, () => { _ = fetch(s(), "A") })
  expect_damaged(0, () => { _ = correct(s(), "A", 0, :missing) })
  expect_damaged(0, () => load_one("A", 8, wall(1)))
  expect io.read("s/pages") == pages
}

test "a rescan under an older catalog doesn't take a page that has grown for damaged" {
  load_one("A", 0, wall(8))
  older = io.read("s/catalog")
  load_one("A", 8, wall(8))
  io.save("s/catalog", older)
  if each(true, false) { remove_stamps() }

  before = files()
  expect rescan_one("A", 0, wall(8)) fails Damaged.mixed_files
  expect files() == before
}

test "removing the stamp doesn't let an older pages file undo a correction" {
  load_one("A", 0, wall(8))
  older = io.read("s/pages")
  _ = correct(s(), "A", 0, :measured(900))
  io.save("s/pages", older)
  io.remove("s/stamp")
  expect fetch(s(), "A") fails Damaged.mixed_files

  remove_stamps()
  expect_damaged(0, () => { _ = fetch(s(), "A") })
  expect rescan_one("A", 0, wall(8)).count(:mended) == 8
}

// Either every command reports damage and changes nothing, or the tubes still have these readings.
fn expect_reported_or_harmless(a: [Reading], b: [Reading]) {
  before = files()
  load_one("c", 0, wall(1)) catch Damaged(_) {
    expect tubes(s()) fails Damaged
    expect fetch(s(), "b") fails Damaged
    expect fetch_all(s()) fails Damaged
    expect thinnest(s()) fails Damaged
    expect correct(s(), "b", 0, :missing) fails Damaged
    expect rescan_one("b", 0, wall(b.size)) fails Damaged
    expect files() == before
    return
  }

  expect profile("a") == a and profile("b") == b and profile("c") == wall(1)
}

test "any one file that's older, another store's or gone is reported, or does no harm" (
  requests: [Request; 3],
  is_finished: Bool,
) {
  // The other store has had the same requests, so its files are as like this one's as can be.
  others = backups_of(:measured(900), requests)
  backups = others + backups_of(:measured(2110), requests)
  if is_finished { journal.recover(s()) }
  (latest, a, b) = (files(), profile("a"), profile("b"))

  for backup in backups {
    for name, contents in backup {
      restore(latest)
      io.save("s/{name}", contents)
      expect_reported_or_harmless(a, b)
    }
  }

  for name, _ in latest {
    restore(latest)
    io.remove("s/{name}")
    expect_reported_or_harmless(a, b)
  }

  // A whole backup can always be restored.
  for backup in backups {
    restore(backup)
    load_one("c", 0, wall(1))
    expect fetch_all(s()).size == 3
  }
}
