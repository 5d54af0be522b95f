part of store

// The line is true of its tube's first `count` pages, and none of those is damaged.
spec fn Thinnest.is_true_so_far(self, stored: Snapshot, count: Int) -> Bool {
  (extents, pages) = (stored.catalog.extents(@tube), stored.pages(@tube))
  0 <= count <= extents.size
    and every index in 0..count { pages[index].size == extents[index].slots }
    and reading.is_thinnest(@reading, @position, pages[..count].flat_map(each => each))
}

// `lowest` is the thinnest reading of the page at `index`, which has it at `slot`.
proof fn one_more_page(
  stored: Snapshot,
  index: Int,
  was: Thinnest,
  lowest: Reading,
  slot: Int,
  now: Thinnest,
) {
  spec extents = stored.catalog.extents(was.tube)
  spec pages = stored.pages(was.tube)

  require was.is_true_so_far(stored, index), index < extents.size
  require pages[index].size == extents[index].slots, reading.is_thinnest(lowest, slot, pages[index])
  require if lowest.is_thinner_than(was.reading) {
    now.tube == was.tube
      and now.reading == lowest
      and now.position == catalog.slot_count(extents[..index]) + slot
  } else {
    now == was
  }

  claim now.is_true_so_far(stored, index + 1)

  snapshot.sizes_add_up(pages[..index], extents[..index])
}

// A tube has a reading under the limit just when its thinnest one is.
proof fn lists_those_asked_for(lines: [Thinnest], kept: [Thinnest], stored: Snapshot, below: Int?) {
  require has_each_tube(lines, stored.catalog), every line in lines { line.is_true_of(stored) }
  require every line: Thinnest {
    kept.has(line) == (lines.has(line) and line.is_listed(below))
  }

  claim is_list_of(kept, stored, below)

  prove every line in lines {
    line.is_listed(below) == is_asked_for(stored.readings(line.tube), below)
  }
}

// A tube's readings are all missing just when its thinnest one is.
proof fn names_the_unmeasured(lines: [Thinnest], names: [TubeName], stored: Snapshot, below: Int?) {
  require has_each_tube(lines, stored.catalog), every line in lines { line.is_true_of(stored) }
  require every tube: TubeName {
    names.has(tube)
      == (below is not none
        and any line in lines { line.tube == tube and line.reading is :missing })
  }

  claim are_unmeasured(names, stored, below)

  prove every tube, _ in stored.catalog.tubes {
    stored.catalog.tubes.position(tube) is some(at) and lines[at].tube == tube
  }
}
