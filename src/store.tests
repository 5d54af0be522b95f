import system { FakeDisk }
import ./samples { wall }

with Fs, Disk, FileInfo, FileControl = FakeDisk.new()

fn run_of(first: Size, readings: [Reading]) -> Run {
  Run { first, pages: paging.paginate(readings) }
}

fn load_one(tube: TubeName, first: Size, readings: [Reading]) {
  load("s", Map.of_pairs([(tube, run_of(first, readings))]))
}

fn profile(tube: TubeName) -> List<Reading> {
  fetch("s", tube).flat_map(stored => stored.page.readings())
}

test "a later load continues a tube, in its last page if there's room" {
  load_one("A", 0, wall(8))
  load_one("B", 0, wall(3))
  load_one("A", 8, wall(8))
  expect fetch("s", "A").size == 1

  load_one("A", 16, wall(2000))
  load_one("A", 2016, wall(800))
  expect fetch("s", "A").map(stored => stored.span.extent.number) == [0, 2, 3]
  expect profile("A") == wall(2816) and profile("B") == wall(3)
}

test "a load that would overwrite a reading or leave a hole stores nothing" {
  load_one("A", 0, wall(8))
  runs = Map.of_pairs([
    (TubeName("B"), run_of(0, wall(1))),
    (TubeName("A"), run_of(each(0, 7, 9), wall(1))),
  ])
  expect load("s", runs) fails Refusal.not_next(_, _, 8)
  expect tubes("s").tubes.keys() == ["A"] and profile("A") == wall(8)
}

test "a fetch reads just the pages that it needs" {
  load_one("A", 0, wall(3000))
  Fs.files["s/pages"][100] ^= 1
  expect fetch("s", "A", 1184, 2367).map(stored => stored.span.first) == [1184]
  expect fetch("s", "A", 1184, 2368).size == 2
  expect fetch("s", "A", 1183) fails Damaged.in_page(0)
}

test "what isn't there is refused" {
  expect tubes("s") fails Refusal.no_store
  io.make_folders("s")
  expect tubes("s") fails Refusal.no_store

  load_one("A", 0, wall(8))
  expect fetch("s", "B") fails Refusal.no_tube(_)
  expect fetch("s", "A", 8) fails Refusal.no_position(_, 8, 8)
  expect fetch("s", "A", 0, 8) fails Refusal.no_position(_, 8, 8)
}

test "a pages file that's cut short, gone or from before a load is damage" {
  load_one("A", 0, wall(8))
  earlier = io.read("s/pages")
  load_one("A", 8, wall(8))
  match each(0..3) {
    0 => Fs.files["s/pages"].truncate(511)
    1 => io.remove("s/pages")
    else => io.save("s/pages", earlier)
  }

  expect fetch("s", "A") fails Damaged.in_page(0)
}
