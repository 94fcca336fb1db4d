import ./helpers/small_maps { towns_called }
import ./rules/care { Care }
import ./rules/counts { Count }
import ./rules/flows { Percent }
import ./rules/merging { Goal, merge_towns }
import ./rules/partition { Border }
import ./rules/regions { describe }
import ./rules/study { Study }

const names: List<Text> = ["A", "B", "C", "D", "E", "F"]
const places = towns_called(names)

// Returns each merge, with the regions as they stood before it.
fn replay(
  pairs: [(Size, Size)],
  trips: [(Size, Size, Size)],
  goal: Goal,
) -> List<(Merge, Regions)> {
  year = trips.map(((home, hospital, count)) => Count {
    home,
    hospital,
    specialty: :general,
    urgency: :urgent,
    admissions: count,
  })

  study = Study(places, year, Care {})
  merging = merge_towns(places.size, pairs.map(((a, b)) => Border { a, b }), study.flows, goal)
  List.filled_by(
    merging.merges.size,
    step => (
      merging.merges[step],
      describe(merging.after(step), places, names, study, goal.target),
    ),
  )
}

test "a town whose hospital is next door, in a full region, isn't said to go farther" {
  // A, B, C and D are in a row, and B has room for only one of the two towns that use it.
  steps = replay([(0, 1), (1, 2), (2, 3)], [(0, 1, 5), (1, 1, 5), (2, 1, 5), (3, 3, 50)], Goal {
    target: 70,
    most_towns: 2,
  })

  expect steps.map(((step, before)) => merge(step, before)) == [
    "A joins B, which treats 100% of its patients.",
    "C joins D, as no neighbor that it could join treats its patients.",
  ]
}

type Place = Size where it < 6
type Few = Size where it < 4

test "each merge is told with just what a fresh count bears out" (
  pairs: List<(Place, Place)>,
  trips: List<(Place, Place, Few)>,
  target: Percent,
  most_towns: Place,
) {
  goal = Goal { target, most_towns: most_towns + 1 }
  borders = pairs.map(((a, b)) => (Size(a), Size(b)))
  counts = trips.map(((home, hospital, count)) => (Size(home), Size(hospital), Size(count)))
  for (step, before) in replay(borders, counts, goal) {
    (from, to) = (before.of(step.joining), before.of(step.joined))
    patients = admitted(counts, from.towns, [0, 1, 2, 3, 4, 5])
    sent = admitted(counts, from.towns, to.towns)
    joins = "{from.name} joins {to.name}"
    if patients == 0 {
      expect merge(step, before) == "{joins}, having no admissions of its own."
    } else if sent > 0 {
      expect merge(step, before) == "{joins}, which treats {share(sent, patients)} of its patients."
    } else {
      expect merge(step, before)
        == "{joins}, as no neighbor that it could join treats its patients."
      for (ours, theirs) in borders.flat_map(((a, b)) => [(a, b), (b, a)]) {
        if not from.towns.has(ours) or from.towns.has(theirs) { continue }
        neighbor = before.of(theirs).towns
        has_room = from.towns.size + neighbor.size <= goal.most_towns
        expect not has_room or admitted(counts, from.towns, neighbor) == 0
      }
    }
  }
}

fn admitted(trips: [(Size, Size, Size)], homes: [Size], hospitals: [Size]) -> Int {
  trips
    .filter(((home, hospital, _)) => homes.has(home) and hospitals.has(hospital))
    .sum(((_, _, count)) => Int(count))
}
