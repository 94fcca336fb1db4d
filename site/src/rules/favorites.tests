import ../helpers/small_maps { in_a_row, named }

const row = in_a_row(4)

fn trip(home: Size, hospital: Size, admissions: Size) -> Count {
  Count { home, hospital, specialty: :general, urgency: :urgent, admissions }
}

// The first town's favorite, if its residents have these admissions in each town.
fn favorite(names: [Text], admissions: [Size]) -> Text {
  counts = List.filled_by(admissions.size, hospital => trip(0, hospital, admissions[hospital]))
  favorites(Draft(row, named(names)), counts)[0]
}

test "a region's hospitals count together, and a town's own counts for its region" {
  expect favorite(["A", "B", "C", "C"], [35, 40, 30, 20]) == "C"
  expect favorite(["B", "B", "A", "A"], [30, 20, 40, 0]) == "B"
}

test "a town's own region wins a tie, and wins if there are no admissions" {
  expect favorite(["C", "A", "B", "B"], [40, 40, 20, 20]) == "C"
  expect favorite(["C", "A", "B", "B"], [0, 0, 0, 0]) == "C"
  expect favorite(["C", "A", "B", "B"], []) == "C"
}

test "a tie between others goes to the first name, whatever its capitals and accents" {
  (first, second) = each(("águas", "Agulha"), ("bela", "Cedro"), ("Sertão", "Sertaz"), ("se", "Sé"))
  expect favorite(["A", first, second, "Z"], [1, 5, 5, 5]) == first
  expect favorite(["A", "Z", second, first], [1, 5, 5, 5]) == first
}

type Place = Size where it < 4
type Few = Size where it < 3

test "every town's favorite is the one that a plain model gives" (
  trips: List<(Place, Place, Few)>,
) {
  names = named(each(["c", "B", "B", "á"], ["á", "D", "c", "B"], ["B", "B", "á", "á"]))
  counts = trips.map(((home, hospital, admissions)) => trip(home, hospital, admissions))
  in_order = named(["á", "B", "c", "D"])
  for town, found in favorites(Draft(row, names), counts) {
    choices = [copy names[town]] + in_order
    totals =
      choices.map(name => trips.filter(it => it.0 == town and names[it.1] == name).sum(it => it.2))

    expect totals.find_where(total => total == totals.max()).map(at => copy choices[at]) == found
  }
}
