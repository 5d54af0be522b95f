part of store

spec fn flat(pages: [List<Reading?>]) -> [Reading?] { pages.flat_map(each => each) }

// The rescan of one tube, in a store whose catalog was `listed`.
spec data Job { listed: Catalog, tube: TubeName, scan: Scan, keep_measured: Bool }

spec fn Job.before(self, file: [Image]) -> [List<Reading?>] {
  snapshot.before(@listed, file).known_by_page(@tube)
}

spec fn Job.drafted(self, draft: Draft, file: [Image]) -> [List<Reading?>] {
  draft.over(file).known_by_page(@tube)
}

// These are the scan's rows for the page at `index`.
spec fn Job.has_rows(self, index: Int, rows: [Reading?]) -> Bool {
  extents = @listed.extents(@tube)
  0 <= index < extents.size and rows.size == extents[index].slots and every slot, row in rows {
    row == @scan.row(catalog.slot_count(extents[..index]) + slot)
  }
}

// The tube's pages before `index` have been rescanned, and have become those before `place`.
spec fn Job.is_partway(self, draft: Draft, file: [Image], index: Int, place: Int) -> Bool {
  are_partway(@before(file), @drafted(draft, file), index, place, @scan, @keep_measured)
}

spec fn are_partway(
  was: [List<Reading?>],
  now: [List<Reading?>],
  index: Int,
  place: Int,
  scan: Scan,
  keep: Bool,
) -> Bool {
  opaque

  claim if result { 0 <= index <= was.size and 0 <= place <= now.size }

  0 <= index <= was.size
    and 0 <= place <= now.size
    and now[place..] == was[index..]
    and is_entered(flat(was[..index]), flat(now[..place]), scan, keep)
}

proof fn nothing_done(job: Job, draft: Draft, file: [Image]) {
  require draft.over(file).has_same(snapshot.before(job.listed, file), job.tube)
  claim job.is_partway(draft, file, 0, 0)
}

proof fn next_is_untouched(job: Job, draft: Draft, file: [Image], index: Int, place: Int) {
  require job.is_partway(draft, file, index, place), index < job.before(file).size
  claim place < job.drafted(draft, file).size
    and job.drafted(draft, file)[place] == job.before(file)[index]
}

proof fn skipping_advances(
  job: Job,
  draft: Draft,
  file: [Image],
  index: Int,
  place: Int,
  rows: [Reading?],
) {
  require job.is_partway(draft, file, index, place), job.has_rows(index, rows)
  require every row in rows { row is none }
  claim job.is_partway(draft, file, index + 1, place + 1)

  snapshot.sizes_add_up(job.before(file)[..index], job.listed.extents(job.tube)[..index])
  skipping_a_page(
    job.before(file),
    job.drafted(draft, file),
    index,
    place,
    rows,
    job.scan,
    job.keep_measured,
  )
}

proof fn replacing_advances(
  job: Job,
  earlier: Draft,
  draft: Draft,
  file: [Image],
  index: Int,
  place: Int,
  pages: [Page],
  rows: [Reading?],
) {
  spec had = job.drafted(earlier, file)
  spec now = job.drafted(draft, file)

  require job.is_partway(earlier, file, index, place), job.has_rows(index, rows), place < had.size
  require is_merged(
    job.before(file)[index],
    rows,
    pages.flat_map(each => each.readings()),
    job.keep_measured,
  )
  require now == had[..place] + pages.map(each => all_known(each.readings())) + had[place + 1..]

  claim job.is_partway(draft, file, index + 1, place + pages.size)

  snapshot.sizes_add_up(job.before(file)[..index], job.listed.extents(job.tube)[..index])
  replacing_a_page(
    job.before(file),
    had,
    now,
    index,
    place,
    pages,
    rows,
    job.scan,
    job.keep_measured,
  )
}

proof fn skipping_a_page(
  was: [List<Reading?>],
  now: [List<Reading?>],
  index: Int,
  place: Int,
  rows: [Reading?],
  scan: Scan,
  keep: Bool,
) {
  require are_partway(was, now, index, place, scan, keep),
    index < was.size,
    rows.size == was[index].size
  require every slot, row in rows {
    row is none and row == scan.row(flat(was[..index]).size + slot)
  }

  claim are_partway(was, now, index + 1, place + 1, scan, keep)
}

proof fn replacing_a_page(
  was: [List<Reading?>],
  earlier: [List<Reading?>],
  now: [List<Reading?>],
  index: Int,
  place: Int,
  pages: [Page],
  rows: [Reading?],
  scan: Scan,
  keep: Bool,
) {
  spec merged = pages.flat_map(each => each.readings())
  spec middle = pages.map(each => all_known(each.readings()))

  require are_partway(was, earlier, index, place, scan, keep),
    index < was.size,
    place < earlier.size
  require every slot, row in rows { row == scan.row(flat(was[..index]).size + slot) }
  require is_merged(was[index], rows, merged, keep)
  require now == earlier[..place] + middle + earlier[place + 1..]

  claim are_partway(was, now, index + 1, place + pages.size, scan, keep)

  prove now[..place + pages.size] == earlier[..place] + middle
  snapshot.known_after(earlier[..place], pages)
}

proof fn all_done(job: Job, draft: Draft, file: [Image], place: Int) {
  require job.is_partway(draft, file, job.before(file).size, place)
  claim is_entered(
    flat(job.before(file)),
    flat(job.drafted(draft, file)),
    job.scan,
    job.keep_measured,
  )
}

// Once its old positions are rescanned, a tube lacks only the rows past its end.
proof fn adding_finishes(
  was: [Reading?],
  merged: [Reading?],
  now: [Reading?],
  added: [Reading],
  scan: Scan,
  keep: Bool,
) {
  require is_entered(was, merged, scan, keep), now == merged + all_known(added)
  require every slot, each in added { scan.row(was.size + slot) == each }
  require scan.row(was.size + added.size) is none
  require every position in was.size..scan.end { scan.row(position) is not none }
  claim is_rescanned(was, now, scan, keep)
}

// A draft's change has the same pages as the draft, so it has the scans too.
proof fn same_scans(
  was: Snapshot,
  drafted: Snapshot,
  now: Snapshot,
  scans: Map<TubeName, Scan>,
  keep: Bool,
  is_as_read: Bool,
) {
  require has_scans(was, drafted, scans, keep, is_as_read)
  require now.file == drafted.file, now.written == drafted.written
  require every tube: TubeName { now.catalog.extents(tube) == drafted.catalog.extents(tube) }
  claim has_scans(was, now, scans, keep, is_as_read)

  prove every tube: TubeName { now.has_same(drafted, tube) }
  prove every tube: TubeName { now.known(tube) == drafted.known(tube) } by {
    snapshot.same_known(now, drafted, tube)
  }
}
