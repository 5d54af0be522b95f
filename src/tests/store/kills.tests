// A change that a power cut tears, or that's left in the journal.
import io
import system { FakeDisk }
import /src/catalog { TubeName }
import /src/journal
import /src/samples { s, wall }
import /src/store {
  Thinnest, correct, files, leave_unfinished, load_one, preview_rescan, profile, rescan, restore,
  scan_of, thinnest,
}

with Fs, Disk, FileInfo, FileControl = FakeDisk.new()

test "a power cut that garbles a page or the stamp leaves a correction whole or undone" {
  load_one("A", 0, wall(3000))
  load_one("B", 0, wall(5))

  // After five outliers, the next one splits the page.
  for position in 0..each(0, 5) { _ = correct(s(), "A", position, :measured(900)) }
  was = profile("A")

  Disk.garbles_torn_writes = true
  Disk.power_loss_after = each(0..32)
  _ = correct(s(), "A", 5, :measured(900)) catch _ {}
  Disk.restart(each(0..10))

  kept = profile("A")
  expect kept == was or kept == was[..5] + [:measured(900)] + was[6..]
  journal.recover(s())
  expect profile("A") == kept and profile("B") == wall(5)
}

test "a power cut that garbles pages leaves a rescan in both of its tubes or neither" {
  load_one("A", 0, wall(1500))
  load_one("B", 0, wall(5))
  new = samples.noise(70)
  scans = Map.of([TubeName("A"), TubeName("B")], tube => (tube, scan_of(0, new)))

  Disk.garbles_torn_writes = true
  Disk.power_loss_after = each(0..36)
  _ = rescan(s(), scans, false) catch _ {}
  Disk.restart(each(0..10))

  kept = (profile("A"), profile("B"))
  expect kept == (wall(1500), wall(5)) or kept == (new + wall(1500)[70..], new)
  journal.recover(s())
  expect (profile("A"), profile("B")) == kept
}

test "a dry run reads an unfinished change, and leaves it for the rescan to finish" {
  load_one("A", 0, wall(8))
  leave_unfinished(() => load_one("A", 8, wall(8)))
  before = files()
  scans = Map.of_pairs([(TubeName("A"), scan_of(8, wall(9)))])

  previewed = preview_rescan(s(), scans, false)
  expect previewed["A"].count(:same) == 8 and files() == before
  expect rescan(s(), scans, false) == previewed and profile("A") == wall(17)
}

test "the thinnest tubes include a change that's only in the journal, which is left there" {
  load_one("A", 0, wall(8))
  unchanged = files()
  leave_unfinished(() => { _ = correct(s(), "A", 0, :missing) })
  pending = io.read("s/journal")
  restore(unchanged)
  io.save("s/journal", pending)

  before = files()
  expect thinnest(s()).lines == [Thinnest { tube: "A", reading: :measured(2101), position: 1 }]
  expect files() == before
}
