// The outlines of towns and regions, as SVG paths.
import ../made_up/plane { Point, Side }
import ../made_up/state { cells, towns }

// A side of a town, with the path that draws it. `beyond` is none at the edge of the state.
data Edge { town: Size, beyond: Size?, path: Text }

pub const town_shapes: List<Text> = cells.map(cell => "M{spell(cell.flat_map(winding))}Z")

// The same with straight sides, for small maps.
pub const plain_town_shapes: List<Text> =
  cells.map(cell => "M{spell(cell.map(side => side.start))}Z")

const edges: List<Edge> = find_edges()

pub const state_outline: Text =
  edges.filter(edge => edge.beyond is none).map(edge => edge.path).join("")

// The lines between regions, inside the state.
pub fn boundaries(region_of: [Size]) -> Text {
  edges
    .filter(edge => edge.beyond is some(other) and region_of[other] != region_of[edge.town])
    .map(edge => edge.path)
    .join("")
}

// The line around one region.
pub fn outline(region_of: [Size], region: Size) -> Text {
  edges
    .filter(
      edge => (region_of[edge.town] == region)
        != (edge.beyond is some(other) and region_of[other] == region)
    )
    .map(edge => edge.path)
    .join("")
}

fn find_edges() -> List<Edge> {
  var found = List<Edge>()
  for town, cell in cells {
    for side in cell {
      beyond: Size? = if side.neighbor is some(other) and other < towns.size { other } else { none }
      if beyond is some(other) and other < town { continue }
      found.push(Edge { town, beyond, path: "M{spell(winding(side))}" })
    }
  }

  found
}

// Bends a straight side, as a river or a ridge would. The bend depends only on the place, so the
// towns on both sides get the same line.
fn winding(side: Side) -> List<Point> {
  pieces = (side.start.distance(side.end) / 3.5).ceil().to_int_clamped(1, 100)
  List.filled_by(pieces + 1, i => nudge(side.start.toward(side.end, F64(i) / F64(pieces))))
}

fn nudge(point: Point) -> Point {
  (x, y) = (point.x, point.y)
  Point {
    x: x + 2.6 * (y / 9.0 + x / 23.0).sin() + 1.1 * (y / 3.1 - x / 5.3).sin(),
    y: y + 2.6 * (x / 8.0 - y / 19.0).sin() + 1.1 * (x / 2.9 + y / 5.9).sin(),
  }
}

pub fn spell(points: [Point]) -> Text {
  points.map(point => "{point.x.to_fixed(1)} {point.y.to_fixed(1)}").join(" ")
}
