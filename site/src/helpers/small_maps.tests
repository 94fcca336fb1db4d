// Maps of a few towns, for the tests of the rules.
import ../rules/draft { Name, name_from }
import ../rules/partition { Border }
import ../rules/town { Town }

// The borders of towns that each touch only the one before and the one after.
pub fn in_a_row(town_count: Size) -> List<Border> {
  List.filled_by(town_count - 1, town => Border { a: town, b: town + 1 })
}

// Towns that differ only in their names. Each offers general medicine.
pub fn towns_called(names: [Text]) -> List<Town> {
  names.map(name => Town { name, x: 0, y: 0, population: 1, offers: [:general] })
}

// A literal can't be a Name, since the compiler can't tidy one to see that it's unchanged.
pub fn named(typed: [Text]) -> List<Name> { typed.map(it => name_from(it)) }

// Each town's region is one letter. Spaces are skipped, so they can mark a grid's rows.
pub fn lettered(rows: Str) -> List<Name> {
  letters = rows.replace(" ", "")
  List.filled_by(letters.size, town => name_from(letters[town..town + 1]))
}
