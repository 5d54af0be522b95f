// A page that's damaged or from another copy, a pages file that's cut short, and a damaged stamp.
import io
import system { FakeDisk }
import /src/catalog { TubeName }
import /src/damage { Damaged, DamagedPage, DamagedPages }
import /src/journal
import /src/page
import /src/samples { s, wall }
import /src/store {
  Request, Stored, backups_of, correct, expect_damaged, fetch, fetch_all, files, load_one, profile,
  remove_stamps, rescan_one, restore, thinnest, tubes,
}

with Fs, Disk, FileInfo, FileControl = FakeDisk.new()

test "a pages file that's cut short, gone or from before a load is damage" {
  load_one("A", 0, wall(8))
  earlier = io.read("s/pages")
  load_one("A", 8, wall(8))
  harm = each(0..3)
  match harm {
    0 => Fs.files["s/pages"].truncate(511)
    1 => io.remove("s/pages")
    else => io.save("s/pages", earlier)
  }

  if harm == 2 {
    expect fetch(s(), "A") fails Damaged.mixed_files
    remove_stamps()
  } else {
    expect fetch(s(), "A") fails Damaged.unstamped_pages
    io.remove("s/stamp")
  }

  expect_damaged(0, () => { _ = fetch(s(), "A") })
}

test "once the stamp is removed, what's left of a pages file that was cut short can be read" {
  load_one("A", 0, wall(8))
  load_one("B", 0, wall(8))
  io.save("s/pages", io.read("s/pages")[..each(512, 700, 1024, 1030)])
  expect fetch(s(), "A") fails Damaged.unstamped_pages

  io.remove("s/stamp")
  expect profile("A") == wall(8)
}

test "once the stamp is removed, a rescan mends pages that were cut off the file" {
  for tube in ["A", "B", "C"] { load_one(tube, 0, wall(8)) }
  kept = each(512, 530, 700)
  io.save("s/pages", io.read("s/pages")[..kept])
  expect rescan_one("C", 0, wall(8)) fails Damaged.unstamped_pages

  io.remove("s/stamp")
  expect rescan_one("C", 0, wall(8)).count(:mended) == 8
  expect profile("A") == wall(8) and profile("C") == wall(8)

  // If B's page lost only its zeros, it gets them back when the file grows.
  if kept == 700 {
    expect profile("B") == wall(8)
  } else {
    expect_damaged(1, () => { _ = fetch(s(), "B") })
  }
}

test "a flipped bit in either copy of the stamp is noticed" {
  load_one("A", 0, wall(8))
  for at in 0..io.read("s/stamp").size {
    Fs.files["s/stamp"][at] ^= 1
    expect tubes(s()) fails Damaged.in_stamp
    Fs.files["s/stamp"][at] ^= 1

    Fs.files["s/pages"][512 + at] ^= 1
    expect tubes(s()) fails Damaged.unstamped_pages
    Fs.files["s/pages"][512 + at] ^= 1
  }
}

test "a rescan mends a page with the wrong count, if the stamp vouches for the catalog" {
  load_one("A", 0, wall(8))
  older = io.read("s/pages")
  load_one("A", 8, wall(8))
  io.save("s/pages", older[..512] + io.read("s/pages")[512..])

  expect_damaged(0, () => { _ = fetch(s(), "A") })
  expect rescan_one("A", 0, wall(16)).count(:mended) == 16 and profile("A") == wall(16)
}

// In these files, the page `own` has been replaced.
fn expect_damaged_until_mended(mixed: Map<Text, List<u8>>, tube: TubeName, own: Stored) {
  restore(mixed)
  (first, readings) = (own.span.first, own.page.readings())
  expect fetch(s(), tube, first) fails DamagedPages {
    pages: [DamagedPage { tube, span: own.span }],
  }

  expect thinnest(s()) fails DamagedPages
  expect correct(s(), tube, first, :missing) fails DamagedPages
  if readings.size > 1 {
    expect rescan_one(tube, first, readings[..1]) fails store.Unmended
  }

  expect files() == mixed

  expect rescan_one(tube, first, readings).count(:mended) == readings.size
  expect profile(tube)[first..own.span.end()] == readings
}

test "any page that's older or another store's is damaged, until a rescan mends it" (
  requests: [Request; 3],
) {
  others = backups_of(:measured(900), requests.reversed())
  backups = others + backups_of(:measured(2110), requests)
  journal.recover(s())
  (latest, stored) = (files(), fetch_all(s()))

  for backup in backups {
    for tube, pages in stored {
      for own in pages {
        at = 512 * own.span.extent.number
        foreign = backup["pages"].slice(at, at + 512) else continue
        if foreign == latest["pages"][at..at + 512] { continue }

        var mixed = copy latest
        mixed["pages"] = latest["pages"][..at] + foreign + latest["pages"][at + 512..]
        expect_damaged_until_mended(mixed, tube, own)

        // A restore may have put back the other files first.
        for name in ["catalog", "stamp"] {
          mixed[name] = backup[name]
          restore(mixed)
          expect fetch(s(), tube, own.span.first) fails Damaged(_) | DamagedPages(_)
        }
      }
    }
  }
}
