// Where the regions' names go on the map.
import ../atlas { Division, Scheme }
import ../made_up/plane { Point }
import ../made_up/settlements { seat_of }
import ../made_up/state { towns }
import ../rules/regions { Region }
import ./marks { Area, Pin, area_at, letter_width }
import ./shapes { towns_at }

pub data Label { region: Region, at: Point, half_width: F64 }

const line_height = 30.0
const share_width = 50.0

// The other places to try for a label, in pixels from its anchor, with the nearest first.
const nudges: List<Point> = List
  .filled_by(11 * 21, i => Point { x: F64(i % 11 - 5) * 12.0, y: F64(i / 11 - 10) * 6.0 })
  .sorted_by(nudge => nudge.distance(Point { x: 0.0, y: -3.0 }))

// The most populous regions choose first, and one whose name would cover another's goes without
// until the map is zoomed in. `size` is how large the words are drawn, where 1 is usual.
fn usual_labels(division: Division, size: F64) -> List<Label> {
  var labels = List<Label>()
  for region in division.regions.all {
    // A draft's region was named on purpose, however small it is.
    if division.scheme != :draft and region.towns.size < 3 and not region.treats_anyone() {
      continue
    }

    half_width = F64(region.name.char_count()) * letter_width * size / 2.0
    anchor = anchor_of(region, division.scheme)
    x = within_map(anchor.x, half_width)
    var shifts: List<F64> = if division.scheme == :traveled { [23.0, -27.0] } else { [0.0, -20.0] }

    // A draft's names can be long, so they have more of their own land to try.
    if division.scheme == :draft {
      shifts += [20.0, -40.0, 40.0, -60.0, 60.0].filter(shift => is_in(region, Point {
        x,
        y: anchor.y + shift * size,
      }))
    }

    choices =
      shifts.map(shift => Label { region, at: Point { x, y: anchor.y + shift * size }, half_width })
    if choices.first_where(it => not it.crowds(it.at, labels, size)) is some(label) {
      labels.push(label)
    }
  }

  labels
}

// Returns the labels for a map, which may have hospitals and a pin on it.
pub fn labels_among(division: Division, hospitals: [Area], pin: Pin?, size: F64) -> List<Label> {
  claim every label in result { is_at_home(label.region, label.at, size) }

  (usual, scheme) = (usual_labels(division, size), division.scheme)
  pinned = pin else return moved_clear(usual, scheme, hospitals, [], size)
  labels = moved_clear(usual, scheme, hospitals, [pinned.head(size)], size)
  if towns_named_by(labels, scheme).has(pinned.town) { return labels }
  moved_clear(usual, scheme, hospitals, [pinned.head(size), pinned.name(size)], size)
}

// Moves each label that's on another region, a hospital or the pin to the nearest clear place. If
// there's none, it may cover a hospital, or else push a smaller region's label aside. It goes
// without rather than cover the pin or leave home.
fn moved_clear(
  labels: [Label],
  scheme: Scheme,
  hospitals: [Area],
  pin: [Area],
  size: F64,
) -> List<Label> {
  var placed = List<Label>()
  for i, label in labels {
    if not label.covers(label.at, hospitals + pin, size)
        and not label.crowds(label.at, placed, size)
        and is_at_home(label.region, label.at, size) {
      placed.push(label)
      continue
    }

    places = ([label.at] + label.other_places(scheme, size))
      .filter(at => not label.covers(at, pin, size) and not label.crowds(at, placed, size))
      .sorted_by(at => (label.crowds(at, labels[i + 1..], size), label.covers(at, hospitals, size)))
    at = places.first_where(it => is_at_home(label.region, it, size)) else continue
    placed.push(Label { ..label, at })
  }

  placed
}

fn Label.other_places(self, scheme: Scheme, size: F64) -> List<Point> {
  anchor = anchor_of(@region, scheme)
  nudges.map(nudge => Point {
    x: within_map(anchor.x + nudge.x * size, @half_width),
    y: (anchor.y + nudge.y * size).clamp(5.0 + 13.0 * size, 665.0 - 18.0 * size),
  })
}

// A label has the region's name on one line, and its share on a shorter one.
fn Label.covers(self, at: Point, areas: [Area], size: F64) -> Bool {
  name = area_at(at, @half_width, -13.0 * size, 4.0 * size)
  share = area_at(at, share_width * size / 2.0, 4.0 * size, 18.0 * size)
  areas.any(area => area.meets(name) or area.meets(share))
}

// Whether the middle of a label at `at` is its region's. It keeps 2 pixels from any other region,
// since the middle shifts with the font.
fn is_at_home(region: Region, at: Point, size: F64) -> Bool {
  is_in(region, Point { x: at.x, y: at.y + 2.5 * size }, margin: 2.0 * size)
}

// Whether a point is on the region's land, or off the coast with that land nearest.
fn is_in(region: Region, point: Point, margin: F64 = 0.0) -> Bool {
  towns_at(point, margin).all(town => region.towns.has(town))
}

fn anchor_of(region: Region, scheme: Scheme) -> Point {
  if scheme == :traveled { seat_of(towns[region.hub]) } else { middle_of(region) }
}

fn within_map(x: F64, half_width: F64) -> F64 { x.clamp(15.0 + half_width, 735.0 - half_width) }

// Returns the towns that these labels name. A traveled region's is beside its hub, and has its
// name.
pub fn towns_named_by(labels: [Label], scheme: Scheme) -> List<Size> {
  if scheme == :traveled { labels.map(label => label.region.hub) } else { [] }
}

// A draft's region may curl round another, and then this is its town that's nearest to the middle.
fn middle_of(region: Region) -> Point {
  count = F64(region.towns.size)
  middle = Point {
    x: region.towns.sum(town => F64(towns[town].x)) / count,
    y: region.towns.sum(town => F64(towns[town].y)) / count,
  }

  if is_in(region, middle) { return middle }
  region.towns.map(town => seat_of(towns[town])).min_by(seat => seat.distance(middle))
    else panic("a region has a town")
}

fn Label.crowds(self, at: Point, others: [Label], size: F64) -> Bool {
  others.any(
    other => (at.x - other.at.x).abs() < @half_width + other.half_width
      and (at.y - other.at.y).abs() < line_height * size
  )
}
