// The outlines of towns and regions, as SVG paths.
import ../made_up/plane { Point, Side }
import ../made_up/state { cells, towns }
import ./marks { Area, area_at }

// A side of a town, with the path that draws it. `beyond` is none at the edge of the state.
data Edge { town: Size, beyond: Size?, path: Text }

// A town's land as it's drawn, and the box round it.
data Land { corners: List<Point>, box: Area }

const lands: List<Land> = cells.map(land_of)

pub const town_shapes: List<Text> = lands.map(land => "M{spell(land.corners)}Z")

// The same with straight sides, for small maps.
pub const plain_town_shapes: List<Text> =
  cells.map(cell => "M{spell(cell.map(side => side.start))}Z")

const edges: List<Edge> = find_edges()

pub const state_outline: Text =
  edges.filter(edge => edge.beyond is none).map(edge => edge.path).join("")

// The lines between regions, inside the state.
pub fn boundaries(region_of: [Size]) -> Text {
  edges
    .filter(edge => edge.beyond is some(other) and region_of[other] != region_of[edge.town])
    .map(edge => edge.path)
    .join("")
}

// The line around one region.
pub fn outline(region_of: [Size], region: Size) -> Text {
  edges
    .filter(
      edge => (region_of[edge.town] == region)
        != (edge.beyond is some(other) and region_of[other] == region)
    )
    .map(edge => edge.path)
    .join("")
}

// Returns the town whose land is under a point, or nearest to it off the coast, along with any
// whose land is no more than `margin` farther.
pub fn towns_at(point: Point, margin: F64) -> List<Size> {
  // Measuring a shape is slow, so this looks no farther than it has to.
  var reach = margin + 1.0
  loop {
    around = area_at(point, reach, -reach, reach)
    var measured = List<(Size, F64)>()
    for town, land in lands {
      if land.box.meets(around) { measured.push((town, point.distance_to_shape(land.corners))) }
    }

    if measured.map(((_, km)) => km).min() is some(least) and least + margin < reach {
      return measured.filter(((_, km)) => km <= least + margin).map(((town, _)) => town)
    }

    reach *= 2.0
  }
}

// The corners are rounded as `spell` rounds them, which keeps the page small.
fn land_of(cell: [Side]) -> Land {
  corners = cell.flat_map(winding)
    .map(it => Point { x: (it.x * 10.0).round() / 10.0, y: (it.y * 10.0).round() / 10.0 })
  (xs, ys) = (corners.map(it => it.x).sorted(), corners.map(it => it.y).sorted())
  Land {
    corners,
    box: Area { left: xs[0], top: ys[0], right: xs[xs.size - 1], bottom: ys[ys.size - 1] },
  }
}

fn find_edges() -> List<Edge> {
  var found = List<Edge>()
  for town, cell in cells {
    for side in cell {
      beyond: Size? = if side.neighbor is some(other) and other < towns.size { other } else { none }
      if beyond is some(other) and other < town { continue }
      found.push(Edge { town, beyond, path: "M{spell(winding(side))}" })
    }
  }

  found
}

// Bends a straight side, as a river or a ridge would. The bend depends only on the place, so the
// towns on both sides get the same line.
fn winding(side: Side) -> List<Point> {
  pieces = (side.start.distance(side.end) / 3.5).ceil().to_int_clamped(1, 100)
  List.filled_by(pieces + 1, i => nudge(side.start.toward(side.end, F64(i) / F64(pieces))))
}

fn nudge(point: Point) -> Point {
  (x, y) = (point.x, point.y)
  Point {
    x: x + 2.6 * (y / 9.0 + x / 23.0).sin() + 1.1 * (y / 3.1 - x / 5.3).sin(),
    y: y + 2.6 * (x / 8.0 - y / 19.0).sin() + 1.1 * (x / 2.9 + y / 5.9).sin(),
  }
}

pub fn spell(points: [Point]) -> Text {
  points.map(point => "{point.x.to_fixed(1)} {point.y.to_fixed(1)}").join(" ")
}
