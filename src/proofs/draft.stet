part of draft

// Joining a tube's last page to the first of some new ones adds just their readings to it.
proof fn joining_appends(
  was: [List<Reading>],
  now: [List<Reading>],
  joined: [Reading],
  pages: [Page],
) {
  require was.size > 0, pages.size > 0, joined == was[was.size - 1] + pages[0].readings()
  require now == was[..was.size - 1] + [joined] + pages[1..].map(each => each.readings())
  claim now.flat_map(each => each)
    == was.flat_map(each => each) + pages.flat_map(each => each.readings())

  prove was == was[..was.size - 1] + [was[was.size - 1]]
  prove pages == [pages[0]] + pages[1..]
}

proof fn inserting_appends(was: [List<Reading>], now: [List<Reading>], pages: [Page]) {
  require now == was + pages.map(each => each.readings())
  claim now.flat_map(each => each)
    == was.flat_map(each => each) + pages.flat_map(each => each.readings())
}

proof fn joining_appends_known(
  was: [List<Reading?>],
  now: [List<Reading?>],
  partial: [Reading],
  joined: [Reading],
  pages: [Page],
) {
  require was.last() == all_known(partial), pages.size > 0, joined == partial + pages[0].readings()
  require now
    == was[..was.size - 1]
      + [all_known(joined)]
      + pages[1..].map(each => all_known(each.readings()))
  claim now.flat_map(each => each)
    == was.flat_map(each => each) + all_known(pages.flat_map(each => each.readings()))

  prove was == was[..was.size - 1] + [was[was.size - 1]]

  snapshot.known_after(was[..was.size - 1] + [all_known(joined)], pages[1..])
}
