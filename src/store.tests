// These tests call the engine on a fake disk. So do those in tests/store/, which has a file for
// each further subject, and shares these helpers.
import system { FakeDisk }
import ./damage { Damaged }
import ./samples { Stretch, from_hex, s, wall }

with Fs, Disk, FileInfo, FileControl = FakeDisk.new()

pub fn run_of(first: Size, readings: [Reading]) -> Run { Run(first, paging.paginate(readings)) }

pub fn load_one(tube: TubeName, first: Size, readings: [Reading]) {
  load(s(), Map.of_pairs([(tube, run_of(first, readings))]))
}

pub fn scan_of(first: Size, readings: [Reading]) -> Scan {
  var scan = Scan()
  for offset, new in readings { scan.add(first + offset, new) }
  scan
}

pub fn rescan_one(tube: TubeName, first: Size, readings: [Reading]) -> Tally {
  rescan(s(), Map.of_pairs([(tube, scan_of(first, readings))]), false)[tube]
}

pub fn profile(tube: TubeName) -> List<Reading> {
  fetch(s(), tube).flat_map(stored => stored.page.readings())
}

pub fn expect_damaged<E>(number: Size, request: fn() fails DamagedPages | E) {
  request() catch DamagedPages { pages } {
    expect pages.map(each => each.span.extent.number) == [number]
    return
  }

  panic("no page was reported")
}

// Leaves the store with no stamp to go by, as a version from before stamps did.
pub fn remove_stamps() {
  pages = io.read("s/pages")
  io.save("s/pages", pages[..pages.size / 512 * 512])
  io.remove("s/stamp")
}

// Makes one change to the store, and leaves its journal behind.
pub fn leave_unfinished<E>(change: fn() fails journal.Unfinished | E) {
  journal.recover(s())
  FileControl.remove_in.answer_next(:failed(:denied))
  change() catch journal.Unfinished(_) { return }
  panic("the change was finished")
}

pub fn files() -> Map<Text, List<u8>> {
  Map.of(io.list_names("s"), name => (name, io.read("s/{name}")))
}

pub fn restore(backup: Map<Text, List<u8>>) {
  for name in io.list_names("s") { io.remove("s/{name}") }
  for name, contents in backup { Fs.files["s/{name}"] = contents }
}

pub type Tube = a | b

pub type Request = load(Tube, Stretch) | correct(Tube, u16, Reading)

pub fn Request.make(self) {
  match self {
    :load(tube, stretch) =>
      load_one(tube.name, profile(tube.name).size, samples.expand([stretch]) + wall(1))
    :correct(tube, at, new) => _ = correct(s(), tube.name, Int(at) % profile(tube.name).size, new)
  }
}

// Builds a new store, and returns a backup of it from each change. Tube a begins as one full page,
// so that an exception splits it, and tube b as the reading `first`.
pub fn backups_of(first: Reading, requests: [Request]) -> List<Map<Text, List<u8>>> {
  io.remove_tree("s")
  load(
    s(),
    Map.of_pairs([
      (TubeName("a"), Run(0, [page.pack(wall(1320))])),
      (TubeName("b"), run_of(0, [first])),
    ]),
  )
  var backups: List<Map<Text, List<u8>>> = [files()]
  for request in requests {
    leave_unfinished(() => request.make())
    backups.push(files())
  }

  backups
}

test "a later load continues a tube, in its last page if there's room" {
  load_one("A", 0, wall(8))
  load_one("B", 0, wall(3))
  load_one("A", 8, wall(8))
  expect fetch(s(), "A").size == 1

  load_one("A", 16, wall(2000))
  load_one("A", 2016, wall(800))
  expect fetch(s(), "A").map(stored => stored.span.extent.number) == [0, 2, 3]
  expect profile("A") == wall(2816) and profile("B") == wall(3)
}

test "a load that would overwrite a reading or leave a hole stores nothing" {
  load_one("A", 0, wall(8))
  runs = Map.of_pairs([
    (TubeName("B"), run_of(0, wall(1))),
    (TubeName("A"), run_of(each(0, 7, 9), wall(1))),
  ])
  expect load(s(), runs) fails Refusal.not_next(_, _, 8)
  expect tubes(s()).tubes.keys() == ["A"] and profile("A") == wall(8)
}

test "a fetch reads just the pages that it needs" {
  load_one("A", 0, wall(3000))
  Fs.files["s/pages"][100] ^= 1
  expect fetch(s(), "A", 1184, 2367).map(stored => stored.span.first) == [1184]
  expect fetch(s(), "A", 1184, 2368).size == 2
  expect_damaged(0, () => { _ = fetch(s(), "A", 1183) })
}

test "what isn't there is refused" {
  expect home.open("s", :reading) fails NoStore
  expect tubes(s()) fails NoStore
  expect thinnest(s()) fails NoStore

  load_one("A", 0, wall(8))
  expect fetch(s(), "B") fails Refusal.no_tube(_)
  expect fetch(s(), "A", 8) fails Refusal.no_position(_, 8, 8)
  expect fetch(s(), "A", 0, 8) fails Refusal.no_position(_, 8, 8)
}

test "a correction that fits changes only its own bits, its page's checksums and the stamp" {
  load_one("A", 0, wall(3000))
  (pages, listed) = (io.read("s/pages"), tubes(s()))
  expect correct(s(), "A", 1184 + 8, :measured(2105)).action == :overwrote_bits

  var expected = pages[..3 * 512] + io.read("s/stamp")
  expected[512 + 17 + 3] |= 5
  now = io.read("s/pages")
  expect now[..512] == expected[..512] and now[516..] == expected[516..]
  digests: List<u64> = [listed.digests[0], catalog.digest(copy now[512..1024]), listed.digests[2]]
  expect tubes(s()) == Catalog { ..listed, digests }
}

test "a split puts its new page at the end of the file, and in the middle of the tube" {
  var model = wall(3000)
  load_one("A", 0, model)
  load_one("B", 0, wall(5))
  for position in 1200..1205 {
    expect correct(s(), "A", position, :measured(900)).action == :added_exception
  }

  expect correct(s(), "A", 1205, :measured(900))
    == Corrected { was: model[1205], action: :split, numbers: [1, 4] }
  model[1200..1206].fill(:measured(900))
  expect fetch(s(), "A").map(stored => stored.span.extent.number) == [0, 1, 4, 2]
  expect profile("A") == model and profile("B") == wall(5)
}

type Step = load(Tube, Stretch) | corrections(Tube, u16, Stretch)

test "a store acts like a list for each tube" (steps: [Step; 6]) {
  var model = Map<TubeName, List<Reading>>()
  for step in steps {
    match step {
      :load(tube, stretch) => {
        edit readings = model.get_or_insert(tube.name, [])
        more = samples.expand([stretch]) + wall(1)
        load_one(tube.name, readings.size, more)
        readings.append(more)
      }
      :corrections(tube, start, stretch) => {
        edit readings = model.get(tube.name) else continue
        for offset, new in samples.expand([stretch]).first_items(12) {
          position = (Int(start) + offset) % readings.size
          expect correct(s(), tube.name, position, new).was == readings[position]
          readings[position] = new
        }
      }
    }

    for tube, readings in model { expect profile(tube) == readings }
  }
}

test "a change isn't committed over another store's files, if they were put in its folder" {
  load_one("X", 0, wall(3))
  other = files()
  restore(Map())
  load_one("A", 0, wall(8))

  (change, _) = plan_correction(View.open(s(), with_digests: true), "A", 0, :missing)
  restore(other)
  expect journal.commit(s(), change) fails Damaged.replaced
  expect files() == other
}
