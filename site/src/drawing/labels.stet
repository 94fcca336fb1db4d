// Where the regions' names go on the map.
import ../atlas { Division, Scheme }
import ../made_up/plane { Point }
import ../made_up/settlements { seat_of }
import ../made_up/state { towns }
import ../rules/regions { Region }

pub data Label { region: Region, at: Point, half_width: F64 }

const line_height = 30.0
const letter_width = 7.4

// The most populous regions choose first, and one whose name would cover another's goes without
// until the map is zoomed in. `size` is how large the words are drawn, where 1 is usual.
pub fn labels_of(division: Division, size: F64) -> List<Label> {
  var labels = List<Label>()
  for region in division.regions.all {
    if region.towns.size < 3 and not region.treats_anyone() { continue }
    half_width = F64(region.name.char_count()) * letter_width * size / 2.0
    anchor = if division.scheme == :traveled {
      seat_of(towns[region.hub])
    } else {
      middle_of(region)
    }

    x = anchor.x.clamp(15.0 + half_width, 735.0 - half_width)
    shifts = if division.scheme == :traveled { [23.0, -27.0] } else { [0.0, -20.0] }
    choices =
      shifts.map(shift => Label { region, at: Point { x, y: anchor.y + shift * size }, half_width })
    if choices.first_where(choice => not labels.any(other => overlap(choice, other, size)))
        is some(label) {
      labels.push(label)
    }
  }

  labels
}

// Returns the towns that these labels name. A traveled region's is beside its hub, and has its
// name.
pub fn towns_named_by(labels: [Label], scheme: Scheme) -> List<Size> {
  if scheme == :traveled { labels.map(label => label.region.hub) } else { [] }
}

fn middle_of(region: Region) -> Point {
  count = F64(region.towns.size)
  Point {
    x: region.towns.sum(town => F64(towns[town].x)) / count,
    y: region.towns.sum(town => F64(towns[town].y)) / count,
  }
}

fn overlap(a: Label, b: Label, size: F64) -> Bool {
  (a.at.x - b.at.x).abs() < a.half_width + b.half_width
    and (a.at.y - b.at.y).abs() < line_height * size
}
