import ../rules/csv_file { plain }
import ../rules/partition { Partition }
import ./plane { Point }

test "every town can be reached from every other" {
  var whole = Partition(towns.size, borders)
  for border in borders { whole.join(border.a, border.b) }
  expect whole.regions().size == 1
}

test "no two towns have the same name, even without their accents and capitals" {
  expect Set.of(towns.map(town => plain(town.name))).size == towns.size
}

test "towns agree on the borders that they share" {
  for border in borders {
    expect cells[border.b].any(side => side.neighbor == border.a)
  }
}

test "a side of 5 km makes neighbors, and a shorter one or one on the state's edge doesn't" {
  expect borders_with(Point { x: 3.0, y: 4.0 }, 1) == [Border { a: 0, b: 1 }]
  expect borders_with(Point { x: 3.0, y: 3.99 }, 1) == []
  expect borders_with(Point { x: 30.0, y: 40.0 }, 2) == []
  expect borders_with(Point { x: 30.0, y: 40.0 }, none) == []
}

fn borders_with(end: Point, neighbor: Size?) -> List<Border> {
  find_borders([[Side { start: Point { x: 0.0, y: 0.0 }, end, neighbor }], []])
}

test "the borders are just the pairs of towns that share at least 5 km, measured without the cells" {
  var neighbors = List<Border>(), corners = 0
  for b in 0..towns.size {
    for a in 0..b {
      km = shared_km(a, b)
      if km >= 5.0 { neighbors.push(Border { a, b }) } else if km > 0.001 { corners += 1 }

      // The shapes on the map agree, from both sides.
      expect drawn_km(a, b).is_near(km, 0.001) and drawn_km(b, a).is_near(km, 0.001)
    }
  }

  expect borders.sorted_by(border => (border.b, border.a)) == neighbors

  // Some towns do touch for less than that, or this would say nothing of the limit.
  expect corners > 0
}

fn drawn_km(town: Size, other: Size) -> F64 {
  cells[town]
    .filter(side => side.neighbor == other)
    .sum(side => (side.start.x - side.end.x).hypot(side.start.y - side.end.y))
}

// Land belongs to the nearest seat. So two towns share the stretch of the line halfway between
// their seats where no third is nearer. `first` and `last` are kilometers along that line.
fn shared_km(a: Size, b: Size) -> F64 {
  (ours, theirs) = (sites[a], sites[b])
  middle = Point { x: (ours.x + theirs.x) / 2.0, y: (ours.y + theirs.y) / 2.0 }
  apart = squared_km(ours, theirs).sqrt()
  (east, south) = ((ours.y - theirs.y) / apart, (theirs.x - ours.x) / apart)
  var first = -10_000.0, last = 10_000.0
  for number, third in sites {
    if number == a or number == b { continue }

    // The third seat's lead in squared distance shrinks by `closing` with each kilometer.
    lead = squared_km(middle, third) - squared_km(middle, ours)
    closing = 2.0 * (east * (third.x - ours.x) + south * (third.y - ours.y))
    if closing > 0.0 { last = min(last, lead / closing) }
    if closing < 0.0 { first = max(first, lead / closing) }
    if first >= last or (closing == 0.0 and lead < 0.0) { return 0.0 }
  }

  last - first
}

fn squared_km(a: Point, b: Point) -> F64 { (a.x - b.x) * (a.x - b.x) + (a.y - b.y) * (a.y - b.y) }
