part of store

spec fn flat(pages: [List<Reading?>]) -> [Reading?] { pages.flat_map(each => each) }

// A tube's pages before `index` have been rescanned, and have become those before `place`.
spec fn is_partway(
  was: [List<Reading?>],
  now: [List<Reading?>],
  index: Int,
  place: Int,
  scan: Scan,
  keep: Bool,
) -> Bool {
  opaque

  claim if result { 0 <= index <= was.size and 0 <= place <= now.size }

  0 <= index <= was.size
    and 0 <= place <= now.size
    and now[place..] == was[index..]
    and is_entered(flat(was[..index]), flat(now[..place]), scan, keep)
}

proof fn next_is_untouched(
  was: [List<Reading?>],
  now: [List<Reading?>],
  index: Int,
  place: Int,
  scan: Scan,
  keep: Bool,
) {
  require is_partway(was, now, index, place, scan, keep), index < was.size
  claim place < now.size and now[place] == was[index]
}

proof fn skipping_advances(
  was: [List<Reading?>],
  now: [List<Reading?>],
  index: Int,
  place: Int,
  rows: [Reading?],
  scan: Scan,
  keep: Bool,
) {
  require is_partway(was, now, index, place, scan, keep),
    index < was.size,
    rows.size == was[index].size
  require every slot, row in rows {
    row is none and row == scan.row(flat(was[..index]).size + slot)
  }

  claim is_partway(was, now, index + 1, place + 1, scan, keep)
}

proof fn replacing_advances(
  was: [List<Reading?>],
  earlier: [List<Reading?>],
  now: [List<Reading?>],
  index: Int,
  place: Int,
  pages: [Page],
  rows: [Reading?],
  scan: Scan,
  keep: Bool,
) {
  spec merged = pages.flat_map(each => each.readings())
  spec middle = pages.map(each => all_known(each.readings()))

  require is_partway(was, earlier, index, place, scan, keep), index < was.size, place < earlier.size
  require every slot, row in rows { row == scan.row(flat(was[..index]).size + slot) }
  require is_merged(was[index], rows, merged, keep)
  require now == earlier[..place] + middle + earlier[place + 1..]

  claim is_partway(was, now, index + 1, place + pages.size, scan, keep)

  prove now[..place + pages.size] == earlier[..place] + middle
  snapshot.known_after(earlier[..place], pages)
}

proof fn all_the_way(was: [List<Reading?>], now: [List<Reading?>], scan: Scan, keep: Bool) {
  require is_partway(was, now, was.size, now.size, scan, keep)
  claim is_entered(flat(was), flat(now), scan, keep)
}

// Once its old positions are rescanned, a tube lacks only the rows past its end.
proof fn adding_finishes(
  was: [Reading?],
  merged: [Reading?],
  now: [Reading?],
  added: [Reading],
  scan: Scan,
  keep: Bool,
) {
  require is_entered(was, merged, scan, keep), now == merged + all_known(added)
  require every slot, each in added { scan.row(was.size + slot) == each }
  require scan.row(was.size + added.size) is none
  require every position in was.size..scan.end { scan.row(position) is not none }
  claim is_rescanned(was, now, scan, keep)
}

// A draft's change has the same pages as the draft, so it has the scans too.
proof fn same_scans(
  was: Snapshot,
  drafted: Snapshot,
  now: Snapshot,
  scans: Map<TubeName, Scan>,
  keep: Bool,
  is_as_read: Bool,
) {
  require has_scans(was, drafted, scans, keep, is_as_read)
  require now.file == drafted.file, now.written == drafted.written
  require every tube: TubeName { now.catalog.extents(tube) == drafted.catalog.extents(tube) }
  claim has_scans(was, now, scans, keep, is_as_read)

  prove every tube: TubeName { now.has_same(drafted, tube) }
  prove every tube: TubeName { now.known(tube) == drafted.known(tube) } by {
    snapshot.same_known(now, drafted, tube)
  }
}
