const sample: List<Count> = [
  Count { home: 1, hospital: 0, specialty: :oncology, urgency: :elective, admissions: 1 },
  Count { home: 0, hospital: 1, specialty: :oncology, urgency: :urgent, admissions: 10 },
  Count { home: 1, hospital: 0, specialty: :general, urgency: :urgent, admissions: 100 },
]

fn total(care: Care) -> Int { counts_of(care, sample).sum(count => count.admissions) }

expect total(Care {}) == 111
expect total(Care { specialty: :oncology }) == 11
expect total(Care { urgency: :urgent }) == 110
expect total(Care { specialty: :oncology, urgency: :urgent }) == 10
expect total(Care { urgency: :emergency }) == 0

test "each pair of towns has one flow each way" {
  expect flows_of(sample) == [
    Flow { home: 1, hospital: 0, admissions: 101 },
    Flow { home: 0, hospital: 1, admissions: 10 },
  ]
}
