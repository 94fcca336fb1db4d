// How strongly each region is tied to each other one. This only decides which of the allowed merges
// comes first, so none of the proved rules rests on it.
import ./flows { Flow }

// `trips[from][to]` counts the residents of one region who were treated in another.
pub type Ties { trips: List<List<Int>> }

pub fn Ties.new(town_count: Size, flows: [Flow]) -> Ties {
  var trips = List.filled(town_count, List.filled(town_count, 0))
  for flow in flows { trips[flow.home][flow.hospital] += flow.admissions }
  Ties { trips }
}

pub fn Ties.between(self, from: Size, to: Size) -> Int { @trips[from][to] }

// Moves the trips from and to `leaving` over to `staying`.
pub fn Ties.merge(edit self, leaving: Size, staying: Size) {
  for other in 0..@trips.size { @trips[staying][other] += @trips[leaving][other] }
  for edit row in @trips { row[staying] += row[leaving] }
}
