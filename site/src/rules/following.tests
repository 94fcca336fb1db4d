import ../helpers/small_maps { in_a_row, named, towns_called }
import ./care { Care }
import ./counts { Count }
import ./draft { name_from }

const row = in_a_row(5)
const towns = towns_called(["Sul", "Barra", "Água", "Alto", "Norte"])

// Each town's residents are all treated in the town that `hospitals` has for it.
fn followed(names: [Text], hospitals: [Size]) -> Followed {
  counts = List.filled_by(5, home => Count {
    home,
    hospital: hospitals[home],
    specialty: :general,
    urgency: :urgent,
    admissions: 1,
  })

  follow_patients(Draft(row, named(names)), towns, Study(towns, counts, Care {}))
}

test "the moves are in alphabetical order, whatever the towns' accents" {
  outcome = followed(["A", "B", "B", "C", "C"], [0, 0, 0, 0, 4])
  expect outcome.moves.map(it => "{towns[it.town].name} {it.from} {it.to}")
    == ["Água B A", "Alto C A", "Barra B A"]
  expect outcome.held_back == 0
}

test "a town that's held back is counted and not listed" {
  outcome = followed(["A", "B", "B", "C", "C"], [0, 0, 2, 3, 0])
  expect outcome.draft.names.join("") == "AABCC"
  expect outcome.moves == [Move { town: 1, from: name_from("B"), to: name_from("A") }]
    and outcome.held_back == 1
}
