// Made-up yearly counts. People mostly go to a hospital that's near and large, and they'll go
// farther for planned care than in an emergency.
import random { Rng }
import ../rules/care { Specialty, Urgency }
import ../rules/counts { Count }
import ./state { towns }

pub const first_year = 2023
pub const last_year = 2026

pub type Year = Int where first_year <= it <= last_year

// Admissions in a year, for every 10,000 residents.
table rate(specialty: Specialty, urgency: Urgency) -> F64 {
  :general      | :elective  => 20.0
  :general      | :urgent    => 130.0
  :general      | :emergency => 70.0
  :obstetrics   | :elective  => 25.0
  :obstetrics   | :urgent    => 80.0
  :obstetrics   | :emergency => 20.0
  :pediatrics   | :elective  => 12.0
  :pediatrics   | :urgent    => 50.0
  :pediatrics   | :emergency => 28.0
  :orthopedics  | :elective  => 30.0
  :orthopedics  | :urgent    => 22.0
  :orthopedics  | :emergency => 28.0
  :cardiology   | :elective  => 18.0
  :cardiology   | :urgent    => 22.0
  :cardiology   | :emergency => 25.0
  :oncology     | :elective  => 34.0
  :oncology     | :urgent    => 12.0
  :oncology     | :emergency => 4.0
  :neurosurgery | :elective  => 6.0
  :neurosurgery | :urgent    => 4.0
  :neurosurgery | :emergency => 6.0
}

// The power of the distance by which a hospital's draw falls off.
table reluctance(urgency: Urgency) -> F64 {
  :elective  => 2.2
  :urgent    => 2.9
  :emergency => 3.7
}

// A town's patients use no more than this many hospitals for one kind of care.
const most_choices = 5

pub fn counts_in(year: Year) -> List<Count> {
  var rng = random.new(year)
  var counts = List<Count>()
  for home in 0..towns.size {
    appeal = appeal_to(home, year)
    for specialty in Specialty.all {
      for urgency in Urgency.all {
        expected = F64(towns[home].population) * rate(specialty, urgency) / 10_000.0
        for (hospital, share) in shares(home, appeal, specialty, urgency) {
          admissions = roughly(expected * share, edit rng)
          if admissions > 0 {
            counts.push(Count { home, hospital, specialty, urgency, admissions })
          }
        }
      }
    }
  }

  counts
}

// How much a town's people like each hospital, apart from its distance. That stands for roads, bus
// routes and doctors' habits, so it only drifts from one year to the next.
fn appeal_to(home: Size, year: Year) -> List<(Size, F64)> {
  var rng = random.new(home)
  var appeal = List<(Size, F64)>()
  for hospital, town in towns {
    if not town.has_hospital() { continue }
    habit = 0.5 * rng.normal() + 0.15 * rng.normal() * F64(year - first_year)
    appeal.push((hospital, F64(town.population).pow(0.9) * habit.exp()))
  }

  appeal
}

// Returns the hospitals that a town uses for one kind of care, and the share that each gets.
fn shares(
  home: Size,
  appeal: [(Size, F64)],
  specialty: Specialty,
  urgency: Urgency,
) -> List<(Size, F64)> {
  var draws = List<(Size, F64)>()
  for (hospital, liking) in appeal {
    if not towns[hospital].offers.has(specialty) { continue }
    km = F64(towns[home].km_to(towns[hospital]))
    draws.push((hospital, liking / (km + 30.0).pow(reluctance(urgency))))
  }

  draws.sort_by(((_, draw)) => -draw)
  draws.truncate(most_choices)
  total = draws.sum(((_, draw)) => draw)
  draws.map(((hospital, draw)) => (hospital, draw / total))
}

fn roughly(expected: F64, edit rng: Rng) -> Size {
  (expected + expected.sqrt() * rng.normal()).round().to_int_clamped(0, 1_000_000)
}
