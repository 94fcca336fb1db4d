// Looks things up in the made-up state, by name or by a point on the map.
import ../drawing/shapes { town_shapes }
import ../made_up/official { OfficialRegion, assigned }
import ../made_up/plane { Point }
import ../made_up/state { towns }
import ../rules/town { town_numbers }

pub fn towns_in(region: OfficialRegion) -> List<Size> {
  town_numbers(towns.size).filter(town => assigned[town] == region)
}

pub fn number_of(name: Str) -> Size {
  towns.find_where(town => town.name == name) else panic("no town has that name")
}

// Each town's corners, read back from the path that the page draws.
const drawn_towns: List<List<Point>> = town_shapes.map(path => {
  numbers = path[1..path.size - 1].words().list().map(it => it.to_float() else panic("a number"))
  List.filled_by(numbers.size / 2, i => Point { x: numbers[2 * i], y: numbers[2 * i + 1] })
})

// The town that's drawn under a point, or off the coast the nearest one.
pub fn town_drawn_at(point: Point) -> Size {
  drawn_towns.find_where(corners => point.is_inside(corners))
    else drawn_towns.find_min_by(corners => km_to_edge(point, corners))
    else panic("there are towns")
}

// It tries ten points on each side, which is only a few kilometers long.
fn km_to_edge(point: Point, corners: [Point]) -> F64 {
  List
      .filled_by(
        10 * (corners.size - 1),
        i => corners[i / 10].toward(corners[i / 10 + 1], F64(i % 10) / 10.0).distance(point),
      )
      .min()
    else panic("a town has sides")
}
