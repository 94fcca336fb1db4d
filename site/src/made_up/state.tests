import ../rules/partition { Partition }

test "every town can be reached from every other" {
  var whole = Partition(towns.size, borders)
  for border in borders { whole.join(border.a, border.b) }
  expect whole.regions().size == 1
}

test "no two towns have the same name" {
  expect Set.of(towns.map(town => town.name)).size == towns.size
}

test "towns agree on the borders that they share" {
  for border in borders {
    expect cells[border.b].any(side => side.neighbor == border.a)
  }
}
