// How a rescan packs the pages that it changes or adds.
import io
import system { FakeDisk }
import /src/catalog { TubeName }
import /src/page
import /src/samples { Stretch, s, wall }
import /src/store {
  correct, fetch, files, load, load_one, profile, rescan, rescan_one, restore, run_of, scan_of,
  tubes,
}

with Fs, Disk, FileInfo, FileControl = FakeDisk.new()

test "a rescan repacks a page that it changes, and leaves one that it doesn't" {
  load_one("A", 0, wall(8))
  for position in 0..8 { _ = correct(s(), "A", position, :measured(900)) }
  before = files()
  expect rescan_one("A", 0, profile("A")).count(:same) == 8 and files() == before

  // These don't fit in the last page, so nothing is added to it.
  _ = rescan_one("A", 0, profile("A") + wall(1184))
  expect io.read("s/pages")[..512] == before["pages"][..512]

  _ = rescan_one("A", 3, [:measured(901)])
  expect fetch(s(), "A")[0].page == page.pack(profile("A")[..8])
}

fn numbers_of(tube: TubeName) -> List<Size> { tubes(s()).tubes[tube].map(extent => extent.number) }

test "a rescan may split several pages of a tube, and lengthen the last" {
  load_one("A", 0, wall(3000))
  load_one("B", 0, wall(5))
  var scan = scan_of(0, samples.noise(100))
  for offset, new in samples.noise(110) { scan.add(2900 + offset, new) }
  _ = rescan(s(), Map.of_pairs([(TubeName("A"), scan)]), false)

  expect numbers_of("A") == [0, 4, 5, 1, 2, 6, 7]
  expect profile("A") == samples.noise(100) + wall(2900)[100..] + samples.noise(110)
  expect profile("B") == wall(5)
}

test "readings past the end are packed as a load packs them" (had: Stretch, more: [Stretch; 2]) {
  (first, added) = (wall(1) + samples.expand([had]), wall(1) + samples.expand(more))
  names = [TubeName("B"), TubeName("A")]
  for tube in names.reversed() { load_one(tube, 0, first) }
  before = files()
  load(s(), Map.of(names, tube => (tube, run_of(first.size, added))))
  loaded = files()

  restore(before)
  _ = rescan(s(), Map.of(names, tube => (tube, scan_of(first.size, added))), true)
  expect files() == loaded
}
