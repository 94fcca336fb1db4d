test "the whole state as one region has no boundaries, and the state's own outline" {
  whole = List.filled(towns.size, Size(0))
  expect boundaries(whole) == "" and outline(whole, 0) == state_outline
}

test "a town that stands alone is outlined on every side" {
  town = each(0..towns.size)
  region_of = List.filled_by(towns.size, other => if other == town { Size(1) } else { 0 })
  expect outline(region_of, 1).bytes.count(byte => byte == 'M') == cells[town].size
}
