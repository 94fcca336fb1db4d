fn town_at(x: u16, take offers: List<Specialty>) -> Town {
  Town { name: "", x, y: 0, population: 1, offers }
}

// Five towns along a road.
const road: List<Town> = [
  town_at(0, [:general, :oncology]),
  town_at(50, []),
  town_at(60, [:general]),
  town_at(100, [:general, :oncology]),
  town_at(200, [:general, :oncology, :cardiology]),
]

fn passed(home: Size, hospital: Size, specialty: Specialty) -> List<Size> {
  trip = Count { home, hospital, specialty, urgency: :urgent, admissions: 1 }
  bypasses(road, [trip]).map(bypass => bypass.nearer)
}

test "a trip bypasses only a hospital that offers its specialty, and the nearest is named" {
  expect passed(1, 4, :general) == [2]
  expect passed(2, 4, :oncology) == [3]
  expect passed(1, 4, :cardiology) == []
}

test "a hospital that's just as far isn't bypassed" {
  expect passed(1, 3, :oncology) == [] and passed(1, 0, :oncology) == []
}

test "leaving a town bypasses its own hospital, and staying bypasses nothing" {
  expect passed(2, 3, :general) == [2] and passed(2, 2, :general) == []
}

test "distance is measured across both directions, and rounded" {
  town = Town { name: "", x: 40, y: 10, population: 1 }
  expect town.km_to(Town { ..town, x: 10, y: 50 }) == 50
  expect town.km_to(Town { ..town, x: 42, y: 12 }) == 3
}

test "a town is no distance from itself, and the map's far corners are measured too" {
  corner = Town { name: "", x: 0, y: 0, population: 1 }
  expect corner.km_to(corner) == 0
  expect corner.km_to(Town { ..corner, x: 65_535, y: 65_535 }) == 92_680
}

test "of two hospitals that are equally near, the first is named" {
  expect passed(1, 4, :oncology) == [0]
}
