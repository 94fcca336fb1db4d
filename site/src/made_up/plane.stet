// Plane geometry, for dividing the land among the towns.

pub data Point { x: F64, y: F64 }

pub fn Point.distance(self, other: Point) -> F64 { (@x - other.x).hypot(@y - other.y) }

// Returns the point that's `share` of the way to `other`.
pub fn Point.toward(self, other: Point, share: F64) -> Point {
  Point { x: @x + (other.x - @x) * share, y: @y + (other.y - @y) * share }
}

pub fn Point.is_inside(self, polygon: [Point]) -> Bool {
  var crossings = 0
  for i, a in polygon {
    b = polygon[(i + 1) % polygon.size]
    if (a.y > @y) == (b.y > @y) { continue }
    if @x < a.toward(b, (@y - a.y) / (b.y - a.y)).x { crossings += 1 }
  }

  crossings % 2 == 1
}

// It's 0 for a point that's inside.
pub fn Point.distance_to_shape(self, polygon: [Point]) -> F64 {
  if @is_inside(polygon) { return 0.0 }
  var nearest = @distance(polygon[0])
  for i, a in polygon {
    b = polygon[(i + 1) % polygon.size]
    if a == b { continue }
    share = beyond(self, a, b) / beyond(b, a, b)
    nearest = min(nearest, @distance(a.toward(b, share.clamp(0.0, 1.0))))
  }

  nearest
}

// One side of a cell. `neighbor` is the site beyond it, or none at the edge of the world.
pub data Side { start: Point, end: Point, neighbor: Size? }

// Returns the sides of the part of `world` that's nearer to one site than to any other, in order.
// That's the site's Voronoi cell. `world` has to be convex.
pub fn cell_of(site: Size, sites: [Point], world: [Point]) -> List<Side> {
  var sides = List.filled_by(world.size, i => Side {
    start: world[i],
    end: world[(i + 1) % world.size],
    neighbor: none,
  })

  for other in 0..sites.size {
    if other != site { sides = cut(sides, sites[site], sites[other], other) }
  }

  sides
}

// Cuts away the part of a cell that's nearer to `theirs` than to `ours`.
fn cut(sides: [Side], ours: Point, theirs: Point, neighbor: Size) -> List<Side> {
  middle = ours.toward(theirs, 0.5)
  var kept = List<Side>(), gap: Size? = none
  for side in sides {
    (first, last) = (beyond(side.start, middle, theirs), beyond(side.end, middle, theirs))
    if first > 0.0 and last > 0.0 { continue }
    if first > 0.0 {
      kept.push(Side { ..side, start: side.start.toward(side.end, first / (first - last)) })
    } else if last > 0.0 {
      kept.push(Side { ..side, end: side.start.toward(side.end, first / (first - last)) })
      gap = kept.size
    } else {
      kept.push(side)
    }
  }

  if gap is some(at) {
    kept.insert(at, Side { start: kept[at - 1].end, end: kept[at % kept.size].start, neighbor })
  }

  kept
}

// This is positive if `point` is past `middle`, going toward `goal`.
fn beyond(point: Point, middle: Point, goal: Point) -> F64 {
  (point.x - middle.x) * (goal.x - middle.x) + (point.y - middle.y) * (goal.y - middle.y)
}

pub fn points(pairs: [(F64, F64)]) -> List<Point> { pairs.map(((x, y)) => Point { x, y }) }
