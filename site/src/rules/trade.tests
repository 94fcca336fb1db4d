import ./counts { flows_of }
import ./flows { balances }

const year: List<Count> = [
  Count { home: 0, hospital: 2, specialty: :general, urgency: :urgent, admissions: 5 },
  Count { home: 0, hospital: 2, specialty: :oncology, urgency: :urgent, admissions: 7 },
  Count { home: 0, hospital: 2, specialty: :general, urgency: :elective, admissions: 4 },
  Count { home: 2, hospital: 0, specialty: :general, urgency: :urgent, admissions: 1 },
]

test "totals add up what shares a key, with the largest first" {
  expect totals_by(year, count => count.specialty) == [
    Total { of: Specialty.general, admissions: 10 },
    Total { of: Specialty.oncology, admissions: 7 },
  ]
}

test "detours add up urgencies, keep specialties apart, and belong to the home town" {
  expect detours_from([0], year.map(trip => Bypass { trip, nearer: 1 })) == [
    Detour { home: 0, hospital: 2, specialty: :general, nearer: 1, admissions: 9 },
    Detour { home: 0, hospital: 2, specialty: :oncology, nearer: 1, admissions: 7 },
  ]
}

type Town = Size where it < 4

test "a region's trips add up to its balance" (
  rows: List<(Town, Town, Specialty, u8)>,
  region: Town,
) {
  counts = rows.map(((home, hospital, specialty, admissions)) => Count {
    home,
    hospital,
    specialty,
    urgency: :urgent,
    admissions,
  })

  region_of: List<Size> = [0, 0, 2, 3]
  balance = balances(flows_of(counts), region_of)[region]
  for (direction, expected) in [
    (Direction.sent, balance.sent),
    (Direction.received, balance.received),
  ] {
    totals = totals_by(trips_of(counts, region_of, region, direction), count => count.specialty)
    expect totals.sum(total => total.admissions) == expected
  }
}

test "each total has just the admissions with its key" (rows: List<(Town, Specialty, u8)>) {
  counts = rows.map(((home, specialty, admissions)) => Count {
    home,
    hospital: 0,
    specialty,
    urgency: :urgent,
    admissions,
  })

  totals = totals_by(counts, count => count.home)
  for home in 0..4 {
    own = counts.filter(count => count.home == home).map(count => Int(count.admissions))
    listed = totals.filter(total => total.of == home).map(total => total.admissions)
    expect listed == if own.is_empty() { [] } else { [own.sum()] }
  }
}
