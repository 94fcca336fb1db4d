// Flows as curved streaks, which start thin at home and widen toward the hospital.
import ../made_up/plane { Point }
import ../made_up/settlements { seat_of }
import ../made_up/state { towns }
import ../rules/flows { Flow }
import ./shapes { spell }

// With any more, the small ones only blur the map.
pub const most_arcs = 300

const widest = 12.0
const narrowest = 0.5

pub data Arc { flow: Flow, width: F64 }

// Returns the largest of the flows between two towns, smallest first so that the large are on top.
// `largest` is the flow that gets the full width.
pub fn arcs_of(flows: [Flow], largest: Int) -> List<Arc> {
  trips = flows.filter(flow => flow.home != flow.hospital).sorted_by(flow => flow.admissions)
  trips.last_items(most_arcs)
    .map(flow => Arc { flow, width: max(widest * F64(flow.admissions) / F64(largest), narrowest) })
}

pub fn largest_trip(flows: [Flow]) -> Int {
  flows.filter(flow => flow.home != flow.hospital).map(flow => Int(flow.admissions)).max() else 1
}

// Every arc bends to its own left, so the two directions between a pair of towns don't overlap.
pub fn Arc.path(self, zoom: F64) -> Text {
  (start, end) = (seat_of(towns[@flow.home]), seat_of(towns[@flow.hospital]))
  bend = aside(start.toward(end, 0.5), start, end, 0.16 * start.distance(end))
  half = @width / 2.0 / zoom.sqrt()
  out = spell([aside(bend, start, end, half * 0.7), aside(end, bend, end, half)])
  back = spell([aside(bend, start, end, -half * 0.7), start])
  "M{spell([start])}Q{out}L{spell([aside(end, bend, end, -half)])}Q{back}Z"
}

// Moves a point to the left of the direction from `start` to `end`.
fn aside(point: Point, start: Point, end: Point, by: F64) -> Point {
  scale = by / start.distance(end)
  Point { x: point.x + (end.y - start.y) * scale, y: point.y - (end.x - start.x) * scale }
}
