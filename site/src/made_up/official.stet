// The state's official health regions. They're drawn by distance alone, with no thought for where
// the hospitals are.
import ../rules/partition { Partition, pieces_of }
import ./plane { Point }
import ./settlements { seat_of }
import ./state { borders, towns }

// `x` and `y` are about where each region's middle is.
pub table OfficialRegion | label: Str       | x: F64 | y: F64 {
  metropolitan           | "Metropolitana"  | 650.0  | 310.0
  north_coast            | "Litoral Norte"  | 580.0  | 130.0
  south_coast            | "Litoral Sul"    | 575.0  | 540.0
  zona_da_mata           | "Zona da Mata"   | 540.0  | 390.0
  agreste                | "Agreste"        | 490.0  | 245.0
  serras                 | "Serras"         | 385.0  | 470.0
  chapada                | "Chapada"        | 345.0  | 300.0
  sertao                 | "Sertão"         | 365.0  | 120.0
  gerais                 | "Gerais"         | 180.0  | 190.0
  jatoba_valley          | "Vale do Jatobá" | 180.0  | 440.0
}

// Each town's official region.
pub const assigned: List<OfficialRegion> = spread()

pub const regions: Partition = pieces_of(borders, assigned)

fn OfficialRegion.distance_to(self, town: Size) -> F64 {
  seat_of(towns[town]).distance(Point { x: @x, y: @y })
}

// The regions spread from their middles a neighbor at a time, so each stays in one piece.
fn spread() -> List<OfficialRegion> {
  var claimed = List.filled_by(
    towns.size,
    town => OfficialRegion.all.first_where(region => region.middle_town() == town),
  )
  steps = borders.flat_map(border => [(border.a, border.b), (border.b, border.a)])
  loop {
    frontier = steps.filter_map(((from, to)) => if claimed[to] is none {
      (try claimed[from], to)
    } else {
      none
    })

    (region, town) = frontier.min_by(((it, to)) => it.distance_to(to)) else break
    claimed[town] = region
  }

  claimed.map(region => region else panic("every town can be reached"))
}

fn OfficialRegion.middle_town(self) -> Int? {
  towns.find_min_by(town => seat_of(town).distance(Point { x: @x, y: @y }))
}
