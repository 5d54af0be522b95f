test "a scan has each row at its own position, and no others" (steps: [(u8, Reading, Bool); 12]) {
  var scan = Scan(), model = List<Reading?>()
  for (skip, new, is_packed) in steps {
    model.grow_by(skip % 3, none)
    scan.add(model.size, new)
    model.push(new)
    if is_packed { scan.pack() }
  }

  expect scan.end == model.size
  model.grow_by(2, none)
  for first in 0..model.size {
    rest = model[first..]
    expect scan.rows(first, rest.size) == rest and scan.rows(0, first) == model[..first]

    hole = rest.find(none) else panic("the model ends with one")
    expect scan.unbroken_from(first) == rest[..hole].filter_map(row => row)
  }
}
