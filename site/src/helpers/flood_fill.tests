// A slow, plain way to tell whether a region is in one piece. The tests judge `pieces_of` by it, so
// it mustn't use that, or anything that's built on it.
import ../rules/partition { Border }

// Returns the towns that can be reached from `start` without leaving `allowed`.
pub fn walk(borders: [Border], start: Size, allowed: [Size]) -> List<Size> {
  var reached: List<Size> = [start]
  for _ in allowed {
    for Border { a, b } in borders {
      if reached.has(a) and allowed.has(b) { reached.push_unique(b) }
      if reached.has(b) and allowed.has(a) { reached.push_unique(a) }
    }
  }

  reached
}

// Whether each town can reach all the others that have its label, without leaving them.
pub fn are_connected<L: Equal>(borders: [Border], labels: [L]) -> Bool {
  for start, label in labels {
    var region = List<Size>()
    for town, other in labels {
      if other == label { region.push(town) }
    }

    if walk(borders, start, region).size != region.size { return false }
  }

  true
}
