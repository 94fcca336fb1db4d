import ./rules/care { Care }
import ./rules/counts { Count }
import ./rules/merging { Goal, merge_towns }
import ./rules/partition { Border }
import ./rules/regions { describe }
import ./rules/study { Study }

const names: List<Text> = ["A", "B", "C", "D", "E", "F"]
const places = names.map(name => Town { name, x: 0, y: 0, population: 1, offers: [:general] })

// Returns each merge, with the regions as they stood before it.
fn replay(
  pairs: [(Size, Size)],
  trips: [(Size, Size, Size)],
  goal: Goal,
) -> List<(Merge, Regions)> {
  year = trips.map(((home, hospital, count)) => Count {
    home,
    hospital,
    specialty: :general,
    urgency: :urgent,
    admissions: count,
  })

  study = Study(places, year, Care {})
  merging = merge_towns(places.size, pairs.map(((a, b)) => Border { a, b }), study.flows, goal)
  List.filled_by(
    merging.merges.size,
    step => (
      merging.merges[step],
      describe(merging.after(step), places, names, study, goal.target),
    ),
  )
}

test "a town whose hospital is next door, in a full region, isn't said to go farther" {
  // A, B, C and D are in a row, and B has room for only one of the two towns that use it.
  steps = replay([(0, 1), (1, 2), (2, 3)], [(0, 1, 5), (1, 1, 5), (2, 1, 5), (3, 3, 50)], Goal {
    target: 70,
    most_towns: 2,
  })

  expect steps.map(((step, before)) => merge(step, before)) == [
    "A joins B, which treats 100% of its patients.",
    "C joins D, as no neighbor that it could join treats its patients.",
  ]
}
