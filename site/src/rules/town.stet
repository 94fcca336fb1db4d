// The towns of a state, and the care that their hospitals offer.
import ./care { Specialty }
import ./name_order { by_character_code }

// `x` and `y` are kilometers east and south of the map's corner. A town has at most one hospital,
// and `offers` is empty if it has none.
pub data Town { name: Text, x: u16, y: u16, population: Int, offers: List<Specialty> = [] }

// A town is known by its place in the state's list. This returns all of those numbers, in order.
pub fn town_numbers(town_count: Size) -> List<Size> {
  List.filled_by(town_count, town => Size(town))
}

// Lists some towns' names with commas between them, by their character codes.
pub fn listed(numbers: [Size], towns: [Town]) -> Text {
  numbers.map(number => towns[number].name).sorted_by(name => by_character_code(name)).join(", ")
}

pub fn Town.has_hospital(self) -> Bool { not @offers.is_empty() }

// Distances are in a straight line, to the nearest kilometer. So two hospitals that the page shows
// as equally far away are treated as equally far.
pub fn Town.km_to(self, other: Town) -> Int {
  // The true distance is within half a kilometer of the result. Both are doubled and squared here.
  spec squared =
    4 * ((Int(@x) - other.x) * (Int(@x) - other.x) + (Int(@y) - other.y) * (Int(@y) - other.y))
  claim result >= 0 and squared < (2 * result + 1) * (2 * result + 1)
  claim result == 0 or (2 * result - 1) * (2 * result - 1) < squared

  (across, down) = (Int(@x) - other.x, Int(@y) - other.y)
  if across == 0 and down == 0 { return 0 }
  F64(across * across + down * down).sqrt().round().to_int_clamped(low: 0)
}
