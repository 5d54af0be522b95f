part of draft

// If a tube's last page gives way to pages that have its items and then `added`, the tube gains
// just those.
proof fn joining_appends<T: Equal>(was: [List<T>], now: [List<T>], written: [List<T>], added: [T]) {
  require was.size > 0, now == was[..was.size - 1] + written
  require written.flat_map(each => each) == was[was.size - 1] + added
  claim now.flat_map(each => each) == was.flat_map(each => each) + added
}

proof fn inserting_appends(was: [List<Reading>], now: [List<Reading>], pages: [Page]) {
  require now == was + pages.map(each => each.readings())
  claim now.flat_map(each => each)
    == was.flat_map(each => each) + pages.flat_map(each => each.readings())
}
