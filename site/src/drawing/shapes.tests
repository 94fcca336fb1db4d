test "the whole state as one region has no boundaries, and the state's own outline" {
  whole = List.filled(towns.size, Size(0))
  expect boundaries(whole) == "" and outline(whole, 0) == state_outline
}

test "a town that stands alone is outlined on every side" {
  town = each(0..towns.size)
  region_of = List.filled_by(towns.size, other => if other == town { Size(1) } else { 0 })
  expect outline(region_of, 1).bytes.count(byte => byte == 'M') == cells[town].size
}

test "the towns on both sides of a border draw it along the same line" {
  for border in state.borders {
    (ours, theirs) = (line_between(border.a, border.b), line_between(border.b, border.a).reversed())
    expect ours.size == theirs.size and ours.size > 1
    for i, point in ours { expect point.distance(theirs[i]) < 0.001 }
  }
}

fn line_between(town: Size, other: Size) -> List<Point> {
  cells[town].filter(side => side.neighbor == other).flat_map(winding)
}

test "a boundary is drawn on each side that two regions share, and inside neither" {
  region_of = List.filled_by(towns.size, town => Size(town % 3))
  drawn = boundaries(region_of)
  for border in state.borders {
    expect drawn.contains(spell(line_between(border.a, border.b)))
      == (region_of[border.a] != region_of[border.b])
  }
}
