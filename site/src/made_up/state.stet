// The made-up state: its towns, and their shapes and borders. All of
// this is worked out when the page is built.
import ../rules/partition { Border }
import ../rules/town { Town }
import ./plane { Side, cell_of, points }
import ./settlements { seat_of, settle }

pub const name = "Alto Araçá"

const settled = settle()

pub const towns: List<Town> = settled.towns

const sites = towns.map(seat_of) + settled.outside
const world = points([(-60.0, -60.0), (810.0, -60.0), (810.0, 730.0), (-60.0, 730.0)])

// Each town's land. A side's neighbor is outside the state if it isn't one of `towns`.
pub const cells: List<List<Side>> = List.filled_by(towns.size, town => cell_of(town, sites, world))

// Towns that only meet at a corner aren't neighbors, or a region could look as if it's in pieces.
const shortest_border = 5.0

pub const borders: List<Border> = find_borders(cells)

// The rule as README.md gives it. A pair is listed with its lower number first.
spec fn are_neighbors(lands: [List<Side>], a: Size, b: Size) -> Bool {
  a < b < lands.size
    and lands[a].any(side => side.neighbor == b and side.start.distance(side.end) >= 5.0)
}

fn find_borders(lands: [List<Side>]) -> List<Border> {
  claim every border in result { are_neighbors(lands, border.a, border.b) }
  claim every a in 0..lands.size {
    every b in 0..lands.size {
      if are_neighbors(lands, a, b) { result.has(Border { a, b }) }
    }
  }

  var found = List<Border>()
  for a, cell in lands {
    for side in cell {
      b = side.neighbor else continue
      if a < b < lands.size and side.start.distance(side.end) >= shortest_border {
        found.push(Border { a, b })
      }
    }
  }

  found
}
