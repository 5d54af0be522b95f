import system { FakeDisk }
import ./samples { Stretch, from_hex, s, wall }

with Fs, Disk, FileInfo, FileControl = FakeDisk.new()

fn run_of(first: Size, readings: [Reading]) -> Run { Run(first, paging.paginate(readings)) }

fn load_one(tube: TubeName, first: Size, readings: [Reading]) {
  load(s(), Map.of_pairs([(tube, run_of(first, readings))]))
}

fn profile(tube: TubeName) -> List<Reading> {
  fetch(s(), tube).flat_map(stored => stored.page.readings())
}

fn expect_damaged<E>(number: Size, request: fn() fails Damaged | E) {
  request() catch Damaged(:in_pages(pages)) {
    expect pages.map(each => each.span.extent.number) == [number]
    return
  }

  panic("no page was reported")
}

// Leaves the store with no stamp to go by, as a version from before stamps did.
fn remove_stamps() {
  pages = io.read("s/pages")
  io.save("s/pages", pages[..pages.size / 512 * 512])
  io.remove("s/stamp")
}

test "a later load continues a tube, in its last page if there's room" {
  load_one("A", 0, wall(8))
  load_one("B", 0, wall(3))
  load_one("A", 8, wall(8))
  expect fetch(s(), "A").size == 1

  load_one("A", 16, wall(2000))
  load_one("A", 2016, wall(800))
  expect fetch(s(), "A").map(stored => stored.span.extent.number) == [0, 2, 3]
  expect profile("A") == wall(2816) and profile("B") == wall(3)
}

test "a load that would overwrite a reading or leave a hole stores nothing" {
  load_one("A", 0, wall(8))
  runs = Map.of_pairs([
    (TubeName("B"), run_of(0, wall(1))),
    (TubeName("A"), run_of(each(0, 7, 9), wall(1))),
  ])
  expect load(s(), runs) fails Refusal.not_next(_, _, 8)
  expect tubes(s()).tubes.keys() == ["A"] and profile("A") == wall(8)
}

test "a fetch reads just the pages that it needs" {
  load_one("A", 0, wall(3000))
  Fs.files["s/pages"][100] ^= 1
  expect fetch(s(), "A", 1184, 2367).map(stored => stored.span.first) == [1184]
  expect fetch(s(), "A", 1184, 2368).size == 2
  expect_damaged(0, () => { _ = fetch(s(), "A", 1183) })
}

test "what isn't there is refused" {
  expect home.open_to_read("s") is none
  expect tubes(s()) fails Refusal.no_store
  expect thinnest(s()) fails Refusal.no_store

  load_one("A", 0, wall(8))
  expect fetch(s(), "B") fails Refusal.no_tube(_)
  expect fetch(s(), "A", 8) fails Refusal.no_position(_, 8, 8)
  expect fetch(s(), "A", 0, 8) fails Refusal.no_position(_, 8, 8)
}

test "a pages file that's cut short, gone or from before a load is damage" {
  load_one("A", 0, wall(8))
  earlier = io.read("s/pages")
  load_one("A", 8, wall(8))
  harm = each(0..3)
  match harm {
    0 => Fs.files["s/pages"].truncate(511)
    1 => io.remove("s/pages")
    else => io.save("s/pages", earlier)
  }

  if harm == 2 {
    expect fetch(s(), "A") fails Damaged.mixed_files
    remove_stamps()
  } else {
    expect fetch(s(), "A") fails Damaged.unstamped_pages
    io.remove("s/stamp")
  }

  expect_damaged(0, () => { _ = fetch(s(), "A") })
}

test "once the stamp is removed, what's left of a pages file that was cut short can be read" {
  load_one("A", 0, wall(8))
  load_one("B", 0, wall(8))
  io.save("s/pages", io.read("s/pages")[..each(512, 700, 1024, 1030)])
  expect fetch(s(), "A") fails Damaged.unstamped_pages

  io.remove("s/stamp")
  expect profile("A") == wall(8)
}

test "a flipped bit in either copy of the stamp is noticed" {
  load_one("A", 0, wall(8))
  for at in 0..io.read("s/stamp").size {
    Fs.files["s/stamp"][at] ^= 1
    expect tubes(s()) fails Damaged.in_stamp
    Fs.files["s/stamp"][at] ^= 1

    Fs.files["s/pages"][512 + at] ^= 1
    expect tubes(s()) fails Damaged.unstamped_pages
    Fs.files["s/pages"][512 + at] ^= 1
  }
}

test "a correction that fits changes only its own bits, its page's checksums and the stamp" {
  load_one("A", 0, wall(3000))
  (pages, listed) = (io.read("s/pages"), tubes(s()))
  expect correct(s(), "A", 1184 + 8, :measured(2105)).action == :overwrote_bits

  var expected = pages[..3 * 512] + io.read("s/stamp")
  expected[512 + 17 + 3] |= 5
  now = io.read("s/pages")
  expect now[..512] == expected[..512] and now[516..] == expected[516..]
  digests: List<u64> = [listed.digests[0], catalog.digest(copy now[512..1024]), listed.digests[2]]
  expect tubes(s()) == Catalog { ..listed, digests }
}

test "a split puts its new page at the end of the file, and in the middle of the tube" {
  var model = wall(3000)
  load_one("A", 0, model)
  load_one("B", 0, wall(5))
  for position in 1200..1205 {
    expect correct(s(), "A", position, :measured(900)).action == :added_exception
  }

  expect correct(s(), "A", 1205, :measured(900))
    == Corrected { was: model[1205], action: :split, numbers: [1, 4] }
  model[1200..1206].fill(:measured(900))
  expect fetch(s(), "A").map(stored => stored.span.extent.number) == [0, 1, 4, 2]
  expect profile("A") == model and profile("B") == wall(5)
}

type Tube = a | b
type Step = load(Tube, Stretch) | corrections(Tube, u16, Stretch)

test "a store acts like a list for each tube" (steps: [Step; 6]) {
  var model = Map<TubeName, List<Reading>>()
  for step in steps {
    match step {
      :load(tube, stretch) => {
        edit readings = model.get_or_insert(tube.name, [])
        more = samples.expand([stretch]) + wall(1)
        load_one(tube.name, readings.size, more)
        readings.append(more)
      }
      :corrections(tube, start, stretch) => {
        edit readings = model.get(tube.name) else continue
        for offset, new in samples.expand([stretch]).first_items(12) {
          position = (Int(start) + offset) % readings.size
          expect correct(s(), tube.name, position, new).was == readings[position]
          readings[position] = new
        }
      }
    }

    for tube, readings in model { expect profile(tube) == readings }
  }
}

// Makes one change to the store, and leaves its journal behind.
fn leave_unfinished<E>(change: fn() fails journal.Unfinished | E) {
  journal.recover(s())
  FileControl.remove_in.answer_next(:failed(:denied))
  change() catch journal.Unfinished(_) { return }
  panic("the change was finished")
}

test "a journal from before a load is reported, and isn't applied" {
  load_one("A", 0, wall(8))
  is_load = each(true, false)
  leave_unfinished(() => {
    if is_load { load_one("A", 8, wall(8)) } else { _ = correct(s(), "A", 0, :missing) }
  })

  older = io.read("s/journal")

  // This either lengthens the page that's in the journal, or adds a page.
  if each(true, false) {
    load_one("A", profile("A").size, wall(8))
  } else {
    load_one("B", 0, wall(8))
  }

  before = (io.read("s/pages"), io.read("s/catalog"))
  io.save("s/journal", older)
  expect correct(s(), "A", 1, :missing) fails Damaged.old_journal
  expect load_one("C", 0, wall(1)) fails Damaged.old_journal
  expect tubes(s()) fails Damaged.old_journal
  expect (io.read("s/pages"), io.read("s/catalog")) == before
}

test "a journal from before a correction is reported, and doesn't undo it" {
  load_one("A", 0, wall(8))
  leave_unfinished(() => { _ = correct(s(), "A", 0, :missing) })
  older = io.read("s/journal")
  _ = correct(s(), "A", 1, :measured(900))

  io.save("s/journal", older)
  expect correct(s(), "A", 2, :missing) fails Damaged
  io.remove("s/journal")
  expect profile("A")[..3] == [:missing, :measured(900), :measured(2102)]
}

test "a catalog from before a split is reported, and the split's readings are kept" {
  load_one("A", 0, wall(3000))
  for position in 1200..1205 { _ = correct(s(), "A", position, :measured(900)) }
  older = io.read("s/catalog")
  expect correct(s(), "A", 1205, :measured(900)).action == :split

  pages = io.read("s/pages")
  io.save("s/catalog", older)
  expect correct(s(), "A", 0, :missing) fails Damaged.unlisted_pages
  expect load_one("B", 0, wall(1)) fails Damaged.unlisted_pages
  expect io.read("s/pages") == pages
}

test "a page that has grown since the catalog was copied is reported, and isn't overwritten" {
  load_one("A", 0, wall(8))
  older = io.read("s/catalog")
  load_one("A", 8, wall(8))
  io.save("s/catalog", older)
  expect fetch(s(), "A") fails Damaged.mixed_files

  remove_stamps()
  pages = io.read("s/pages")
  expect_damaged(0, () => { _ = fetch(s(), "A") })
  expect_damaged(0, () => { _ = correct(s(), "A", 0, :missing) })
  expect_damaged(0, () => load_one("A", 8, wall(1)))
  expect io.read("s/pages") == pages
}

test "a journal that was written before journals had `readings_before` is still applied" {
  load_one("A", 0, wall(4))
  remove_stamps()

  // This loads a reading of 7 into tube B.
  head = from_hex("746869636b6e65737320310acafe3e0783d6397c97eef801620159000286df5645010007")
  tail = from_hex("819c45644141a102766bd8f400044142a102766bd8f40101")
  io.save("s/journal", head + List.filled(505, u8(0)) + tail)

  expect correct(s(), "B", 0, :missing).was == :measured(7)
  expect profile("A") == wall(4) and profile("B") == [:missing] and not io.exists("s/journal")
}

type Request = load(Tube, Stretch) | correct(Tube, u16, Reading)

fn Request.make(self) {
  match self {
    :load(tube, stretch) =>
      load_one(tube.name, profile(tube.name).size, samples.expand([stretch]) + wall(1))
    :correct(tube, at, new) => _ = correct(s(), tube.name, Int(at) % profile(tube.name).size, new)
  }
}

fn files() -> Map<Text, List<u8>> {
  Map.of(io.list_names("s"), name => (name, io.read("s/{name}")))
}

fn restore(backup: Map<Text, List<u8>>) {
  for name in io.list_names("s") { io.remove("s/{name}") }
  for name, contents in backup { Fs.files["s/{name}"] = contents }
}

// Builds a new store, and returns a backup of it from each change. Tube a begins as one full page,
// so that an exception splits it, and tube b as the reading `first`.
fn backups_of(first: Reading, requests: [Request]) -> List<Map<Text, List<u8>>> {
  io.remove_tree("s")
  load(
    s(),
    Map.of_pairs([
      (TubeName("a"), Run(0, [page.pack(wall(1320))])),
      (TubeName("b"), run_of(0, [first])),
    ]),
  )
  var backups: List<Map<Text, List<u8>>> = [files()]
  for request in requests {
    leave_unfinished(() => request.make())
    backups.push(files())
  }

  backups
}

// Either every command reports damage and changes nothing, or the tubes still have these readings.
fn expect_reported_or_harmless(a: [Reading], b: [Reading]) {
  before = files()
  load_one("c", 0, wall(1)) catch Damaged(_) {
    expect tubes(s()) fails Damaged
    expect fetch(s(), "b") fails Damaged
    expect fetch_all(s()) fails Damaged
    expect thinnest(s()) fails Damaged
    expect correct(s(), "b", 0, :missing) fails Damaged
    expect rescan_one("b", 0, wall(b.size)) fails Damaged
    expect files() == before
    return
  }

  expect profile("a") == a and profile("b") == b and profile("c") == wall(1)
}

test "any one file that's older, another store's or gone is reported, or does no harm" (
  requests: [Request; 3],
  is_finished: Bool,
) {
  // The other store has had the same requests, so its files are as like this one's as can be.
  others = backups_of(:measured(900), requests)
  backups = others + backups_of(:measured(2110), requests)
  if is_finished { journal.recover(s()) }
  (latest, a, b) = (files(), profile("a"), profile("b"))

  for backup in backups {
    for name, contents in backup {
      restore(latest)
      io.save("s/{name}", contents)
      expect_reported_or_harmless(a, b)
    }
  }

  for name, _ in latest {
    restore(latest)
    io.remove("s/{name}")
    expect_reported_or_harmless(a, b)
  }

  // A whole backup can always be restored.
  for backup in backups {
    restore(backup)
    load_one("c", 0, wall(1))
    expect fetch_all(s()).size == 3
  }
}

test "a power cut that garbles a page or the stamp leaves a correction whole or undone" {
  load_one("A", 0, wall(3000))
  load_one("B", 0, wall(5))

  // After five outliers, the next one splits the page.
  for position in 0..each(0, 5) { _ = correct(s(), "A", position, :measured(900)) }
  was = profile("A")

  Disk.garbles_torn_writes = true
  Disk.power_loss_after = each(0..32)
  _ = correct(s(), "A", 5, :measured(900)) catch _ {}
  Disk.restart(each(0..10))

  kept = profile("A")
  expect kept == was or kept == was[..5] + [:measured(900)] + was[6..]
  journal.recover(s())
  expect profile("A") == kept and profile("B") == wall(5)
}

fn scan_of(first: Size, readings: [Reading]) -> Scan {
  var scan = Scan()
  for offset, new in readings { scan.add(first + offset, new) }
  scan
}

fn rescan_one(tube: TubeName, first: Size, readings: [Reading]) -> Tally {
  rescan(s(), Map.of_pairs([(tube, scan_of(first, readings))]), false)[tube]
}

test "a rescan under an older catalog doesn't take a page that has grown for damaged" {
  load_one("A", 0, wall(8))
  older = io.read("s/catalog")
  load_one("A", 8, wall(8))
  io.save("s/catalog", older)
  if each(true, false) { remove_stamps() }

  before = files()
  expect rescan_one("A", 0, wall(8)) fails Damaged.mixed_files
  expect files() == before
}

test "a rescan mends a page with the wrong count, if the stamp vouches for the catalog" {
  load_one("A", 0, wall(8))
  older = io.read("s/pages")
  load_one("A", 8, wall(8))
  io.save("s/pages", older[..512] + io.read("s/pages")[512..])

  expect_damaged(0, () => { _ = fetch(s(), "A") })
  expect rescan_one("A", 0, wall(16)).count(:mended) == 16 and profile("A") == wall(16)
}

test "once the stamp is removed, a rescan mends pages that were cut off the file" {
  for tube in ["A", "B", "C"] { load_one(tube, 0, wall(8)) }
  kept = each(512, 530, 700)
  io.save("s/pages", io.read("s/pages")[..kept])
  expect rescan_one("C", 0, wall(8)) fails Damaged.unstamped_pages

  io.remove("s/stamp")
  expect rescan_one("C", 0, wall(8)).count(:mended) == 8
  expect profile("A") == wall(8) and profile("C") == wall(8)

  // If B's page lost only its zeros, it gets them back when the file grows.
  if kept == 700 {
    expect profile("B") == wall(8)
  } else {
    expect_damaged(1, () => { _ = fetch(s(), "B") })
  }
}

test "a dry run reads an unfinished change, and leaves it for the rescan to finish" {
  load_one("A", 0, wall(8))
  leave_unfinished(() => load_one("A", 8, wall(8)))
  before = files()
  scans = Map.of_pairs([(TubeName("A"), scan_of(8, wall(9)))])

  previewed = preview_rescan(s(), scans, false)
  expect previewed["A"].count(:same) == 8 and files() == before
  expect rescan(s(), scans, false) == previewed and profile("A") == wall(17)
}

fn numbers_of(tube: TubeName) -> List<Size> { tubes(s()).tubes[tube].map(extent => extent.number) }

test "a rescan repacks a page that it changes, and leaves one that it doesn't" {
  load_one("A", 0, wall(8))
  for position in 0..8 { _ = correct(s(), "A", position, :measured(900)) }
  before = files()
  expect rescan_one("A", 0, profile("A")).count(:same) == 8 and files() == before

  // These don't fit in the last page, so nothing is added to it.
  _ = rescan_one("A", 0, profile("A") + wall(1184))
  expect io.read("s/pages")[..512] == before["pages"][..512]

  _ = rescan_one("A", 3, [:measured(901)])
  expect fetch(s(), "A")[0].page == page.pack(profile("A")[..8])
}

test "a rescan may split several pages of a tube, and lengthen the last" {
  load_one("A", 0, wall(3000))
  load_one("B", 0, wall(5))
  var scan = scan_of(0, samples.noise(100))
  for offset, new in samples.noise(110) { scan.add(2900 + offset, new) }
  _ = rescan(s(), Map.of_pairs([(TubeName("A"), scan)]), false)

  expect numbers_of("A") == [0, 4, 5, 1, 2, 6, 7]
  expect profile("A") == samples.noise(100) + wall(2900)[100..] + samples.noise(110)
  expect profile("B") == wall(5)
}

test "readings past the end are packed as a load packs them" (had: Stretch, more: [Stretch; 2]) {
  (first, added) = (wall(1) + samples.expand([had]), wall(1) + samples.expand(more))
  names = [TubeName("B"), TubeName("A")]
  for tube in names.reversed() { load_one(tube, 0, first) }
  before = files()
  load(s(), Map.of(names, tube => (tube, run_of(first.size, added))))
  loaded = files()

  restore(before)
  _ = rescan(s(), Map.of(names, tube => (tube, scan_of(first.size, added))), true)
  expect files() == loaded
}

test "a power cut that garbles pages leaves a rescan in both of its tubes or neither" {
  load_one("A", 0, wall(1500))
  load_one("B", 0, wall(5))
  new = samples.noise(70)
  scans = Map.of([TubeName("A"), TubeName("B")], tube => (tube, scan_of(0, new)))

  Disk.garbles_torn_writes = true
  Disk.power_loss_after = each(0..36)
  _ = rescan(s(), scans, false) catch _ {}
  Disk.restart(each(0..10))

  kept = (profile("A"), profile("B"))
  expect kept == (wall(1500), wall(5)) or kept == (new + wall(1500)[70..], new)
  journal.recover(s())
  expect (profile("A"), profile("B")) == kept
}

test "the thinnest tubes include a change that's only in the journal, which is left there" {
  load_one("A", 0, wall(8))
  unchanged = files()
  leave_unfinished(() => { _ = correct(s(), "A", 0, :missing) })
  pending = io.read("s/journal")
  restore(unchanged)
  io.save("s/journal", pending)

  before = files()
  expect thinnest(s()).lines == [Thinnest { tube: "A", reading: :measured(2101), position: 1 }]
  expect files() == before
}

test "a change isn't committed over another store's files, if they were put in its folder" {
  load_one("X", 0, wall(3))
  other = files()
  restore(Map())
  load_one("A", 0, wall(8))

  (change, _) = plan_correction(journal.view(s(), to_change: true), "A", 0, :missing)
  restore(other)
  expect journal.commit(s(), change) fails Damaged.replaced
  expect files() == other
}

test "any page that's older or another store's is damaged, until a rescan mends it" (
  requests: [Request; 3],
) {
  others = backups_of(:measured(900), requests.reversed())
  backups = others + backups_of(:measured(2110), requests)
  journal.recover(s())
  (latest, stored) = (files(), fetch_all(s()))

  for backup in backups {
    for tube, pages in stored {
      for own in pages {
        at = 512 * own.span.extent.number
        foreign = backup["pages"].slice(at, at + 512) else continue
        if foreign == latest["pages"][at..at + 512] { continue }

        var mixed = copy latest
        mixed["pages"] = latest["pages"][..at] + foreign + latest["pages"][at + 512..]
        expect_damaged_until_mended(mixed, tube, own)

        // A restore may have put back the other files first.
        for name in ["catalog", "stamp"] {
          mixed[name] = backup[name]
          restore(mixed)
          expect fetch(s(), tube, own.span.first) fails Damaged
        }
      }
    }
  }
}

// In these files, the page `own` has been replaced.
fn expect_damaged_until_mended(mixed: Map<Text, List<u8>>, tube: TubeName, own: Stored) {
  restore(mixed)
  (first, readings) = (own.span.first, own.page.readings())
  expect fetch(s(), tube, first) fails Damaged.in_pages([DamagedPage { tube, span: own.span }])
  expect thinnest(s()) fails Damaged
  expect correct(s(), tube, first, :missing) fails Damaged
  if readings.size > 1 {
    expect rescan_one(tube, first, readings[..1]) fails Damaged.unmended(_, _)
  }

  expect files() == mixed

  expect rescan_one(tube, first, readings).count(:mended) == readings.size
  expect profile(tube)[first..own.span.end()] == readings
}

test "removing the stamp doesn't let an older pages file undo a correction" {
  load_one("A", 0, wall(8))
  older = io.read("s/pages")
  _ = correct(s(), "A", 0, :measured(900))
  io.save("s/pages", older)
  io.remove("s/stamp")
  expect fetch(s(), "A") fails Damaged.mixed_files

  remove_stamps()
  expect_damaged(0, () => { _ = fetch(s(), "A") })
  expect rescan_one("A", 0, wall(8)).count(:mended) == 8
}
