import ./samples { Stretch }

test "a column acts like a list, whenever it's packed" (steps: [(Stretch, Bool); 8]) {
  var column = Column.new(), model = List<Reading>()
  for (stretch, is_packed) in steps {
    for new in samples.expand([stretch]) {
      column.push(new)
      model.push(new)
    }

    if is_packed { column.pack() }
    expect List.filled_by(column.size(), index => column.get(index)) == model
  }
}

test "packing a little at a time makes no more pages" {
  var column = Column.new()
  for index, new in samples.wall(2100) {
    column.push(new)
    if index % 100 == 99 { column.pack() }
  }

  expect column.pages.map(each => each.slots()) == [1024, 1024, 52]
}
