// Where the regions' names go on the map. The lengths here are in pixels, and are multiplied by
// `size`, which is how much of the map a pixel of the words covers.
import ../atlas { Division, Scheme }
import ../made_up/plane { Point }
import ../made_up/settlements { seat_of }
import ../made_up/state { towns }
import ../rules/regions { Region }
import ./frame
import ./marks { Area, Pin, area_at, letter_width }
import ./shapes { towns_at }

pub data Label { region: Region, spot: Spot }

// The room that a label takes. `at` is the center of its name's baseline.
pub data Spot { at: Point, half_width: F64 }

// A region that's to have a label. `anchor` is the point that the label stays near.
data Booking { region: Region, anchor: Point, first_choice: Spot }

// Returns the labels for a map, which may have hospitals and a pin on it. The regions all book
// before any label is placed, so that one which has to move can keep off those still to come.
pub fn labels_among(division: Division, hospitals: [Area], pin: Pin?, size: F64) -> List<Label> {
  claim every label in result { is_at_home(label.region, label.spot, size) }

  bookings = bookings_for(division, size)
  booked = bookings.map(booking => booking.first_choice)
  var is_pin_named = needs_name(pin, bookings.map(it => it.region.hub), division.scheme)
  loop {
    pin_areas = pin.map(it => it.areas(is_pin_named, size)) else []
    var labels = List<Label>(), taken = List<Spot>()
    for i, booking in bookings {
      spot = booking.best_spot(taken, pin_areas, booked[i + 1..], hospitals, size) else continue
      labels.push(Label { region: booking.region, spot })
      taken.push(spot)
    }

    if is_pin_named or not needs_name(pin, labels.map(it => it.region.hub), division.scheme) {
      return labels
    }

    // The label that was to name the pin's town found no place, so the name needs room after all.
    is_pin_named = true
  }
}

// Returns the towns that these labels name.
pub fn towns_named_by(labels: [Label], scheme: Scheme) -> List<Size> {
  if style_of(scheme).is_by_hub { labels.map(label => label.region.hub) } else { [] }
}

// Whether there's a pin that has to name its own town, if the regions with these hubs have labels.
fn needs_name(pin: Pin?, hubs: [Size], scheme: Scheme) -> Bool {
  pin is some(pinned) and not (style_of(scheme).is_by_hub and hubs.has(pinned.town))
}

// All that differs between the maps.
// - A label `is_by_hub` if it has the hub's name and goes beside it. Others go in the middle.
// - `rows` are how far below that it may book, in the order that they're tried.
// - `spare_rows` come next, but only where the name's baseline is on the region's land, so that it
//   doesn't book a neighbor's room.
// - A region that treats nobody needs `fewest_towns` to get a label.
data Style { is_by_hub: Bool, rows: List<F64>, spare_rows: List<F64> = [], fewest_towns: Size = 3 }

// These leave about 10 pixels between the words and the hub, for its hospital's mark.
const under_hub = 23.0
const over_hub = -27.0

// A step up or down from a region's middle, of a little more than one line of words.
const step = 20.0

table style_of(scheme: Scheme) -> Style {
  :traveled => Style { is_by_hub: true, rows: [under_hub, over_hub] }
  :official => Style { is_by_hub: false, rows: [0.0, -step] }

  // A draft's names can be long, and each region was named on purpose, however small it is.
  :draft    => Style {
    is_by_hub: false,
    rows: [0.0, -step],
    spare_rows: [step, -2.0 * step, 2.0 * step, -3.0 * step, 3.0 * step],
    fewest_towns: 1,
  }
}

// The most populous regions book first. One whose rows are all booked goes without a label, until
// the map is zoomed in.
fn bookings_for(division: Division, size: F64) -> List<Booking> {
  style = style_of(division.scheme)
  rows = style.rows + style.spare_rows
  var bookings = List<Booking>(), booked = List<Spot>()
  for region in division.regions.all {
    if region.towns.size < style.fewest_towns and not region.treats_anyone() { continue }
    anchor = if style.is_by_hub { seat_of(towns[region.hub]) } else { middle_of(region) }
    half_width = F64(region.name.char_count()) * letter_width * size / 2.0
    x = within_sides(anchor.x, half_width)
    first_choice = rows
        .filter(row => style.rows.has(row) or owns(region, Point { x, y: anchor.y + row * size }))
        .map(row => Spot { at: Point { x, y: anchor.y + row * size }, half_width })
        .first_where(spot => not spot.crowds(booked, size))
      else continue
    bookings.push(Booking { region, anchor, first_choice })
    booked.push(first_choice)
  }

  bookings
}

// Returns the first choice, or else the nearest clear spot. If there's none, a label may cover a
// hospital, or failing that take a spot that a smaller region has `booked`. It goes without rather
// than crowd a spot that's `taken`, cover the pin or leave home.
fn Booking.best_spot(
  self,
  taken: [Spot],
  pin: [Area],
  booked: [Spot],
  hospitals: [Area],
  size: F64,
) -> Spot? {
  // Most first choices are clear, and then the hundreds of others needn't be ranked.
  if @first_choice.is_free(taken, pin, size)
      and not @first_choice.covers(hospitals, size)
      and is_at_home(@region, @first_choice, size) {
    return @first_choice
  }

  ([@first_choice] + @spots_nearby(size))
    .filter(spot => spot.is_free(taken, pin, size))
    .sorted_by(spot => (spot.crowds(booked, size), spot.covers(hospitals, size)))
    .first_where(spot => is_at_home(@region, spot, size))
}

// A label moves on a grid round its anchor, up to `reach` each way. The grid is coarser across,
// since a label is wider than it's high.
const reach = 60
const grid_width = 12
const grid_height = 6

// A label's middle is on its anchor when its baseline is about here.
const centered = Point { x: 0.0, y: -3.0 }

const nudges: List<Point> = grid_points().sorted_by(nudge => nudge.distance(centered))

fn grid_points() -> List<Point> {
  var points = List<Point>()
  for y in -reach..=reach by grid_height {
    for x in -reach..=reach by grid_width { points.push(Point { x: F64(x), y: F64(y) }) }
  }

  points
}

// The nearest are first, and all are inside the frame.
fn Booking.spots_nearby(self, size: F64) -> List<Spot> {
  half_width = @first_choice.half_width
  (highest, lowest) = (frame.top - name_top * size, frame.bottom - share_bottom * size)
  nudges.map(nudge => Spot {
    at: Point {
      x: within_sides(@anchor.x + nudge.x * size, half_width),
      y: (@anchor.y + nudge.y * size).clamp(highest, lowest),
    },
    half_width,
  })
}

// A name's width is only estimated, so it keeps this many kilometers from the frame's sides.
const side_margin = 5.0

fn within_sides(x: F64, half_width: F64) -> F64 {
  x.clamp(frame.left + side_margin + half_width, frame.right - side_margin - half_width)
}

// A label has the region's name on one line, and its share on a shorter one below. These are
// measured down from the name's baseline.
const name_top = -13.0
const share_top = 4.0
const share_bottom = 18.0
const label_middle = (name_top + share_bottom) / 2.0
const share_width = 50.0

// Two labels that are one above the other keep their baselines this far apart.
const label_spacing = 30.0

fn Spot.is_free(self, taken: [Spot], pin: [Area], size: F64) -> Bool {
  not @covers(pin, size) and not @crowds(taken, size)
}

fn Spot.covers(self, areas: [Area], size: F64) -> Bool {
  name = area_at(@at, @half_width, name_top * size, share_top * size)
  share = area_at(@at, share_width * size / 2.0, share_top * size, share_bottom * size)
  areas.any(area => area.meets(name) or area.meets(share))
}

fn Spot.crowds(self, others: [Spot], size: F64) -> Bool {
  others.any(
    other => (@at.x - other.at.x).abs() < @half_width + other.half_width
      and (@at.y - other.at.y).abs() < label_spacing * size
  )
}

// A label's middle shifts with the font, so it keeps this far from any other region.
const font_margin = 2.0

// Whether a label's middle is on its region's land. No label is placed without passing this.
fn is_at_home(region: Region, spot: Spot, size: F64) -> Bool {
  middle = Point { x: spot.at.x, y: spot.at.y + label_middle * size }
  owns(region, middle, margin: font_margin * size)
}

// Whether a point is on the region's land, or off the coast with that land nearest.
fn owns(region: Region, point: Point, margin: F64 = 0.0) -> Bool {
  towns_at(point, margin).all(town => region.towns.has(town))
}

// A draft's region may curl round another, and then this is its town that's nearest to the middle.
fn middle_of(region: Region) -> Point {
  count = F64(region.towns.size)
  middle = Point {
    x: region.towns.sum(town => F64(towns[town].x)) / count,
    y: region.towns.sum(town => F64(towns[town].y)) / count,
  }

  if owns(region, middle) { return middle }
  region.towns.map(town => seat_of(towns[town])).min_by(seat => seat.distance(middle))
    else panic("a region has a town")
}
