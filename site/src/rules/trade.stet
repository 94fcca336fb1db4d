// What one region imports and sends away, and how it overlaps the regions of another map.
import ./bypass { Bypass }
import ./care { Specialty }
import ./counts { Count, goes }
import ./flows { Direction, Flow }
import ./regions { Region, Regions }

// Returns the counts that a region keeps, sends or receives.
pub fn trips_of(
  counts: [Count],
  region_of: [Size],
  region: Size,
  direction: Direction,
) -> List<Count> {
  claim result == counts.filter(count => goes(count, region_of, region, direction))

  counts.filter(count => {
    flow = Flow { home: count.home, hospital: count.hospital, admissions: count.admissions }
    flow.direction(region_of, region) == direction
  })
}

// The admissions from one town to one hospital for one specialty, of any urgency, that passed the
// hospital in `nearer`.
pub data Detour {
  home: Size,
  hospital: Size,
  specialty: Specialty,
  nearer: Size,
  admissions: Int = 0,
}

// Returns the detours that the residents of `homes` make, with the largest first.
pub fn detours_from(homes: [Size], bypasses: [Bypass]) -> List<Detour> {
  var totals = Map<Detour, Int>()
  for Bypass { trip, nearer } in bypasses {
    if not homes.has(trip.home) { continue }
    detour = Detour { home: trip.home, hospital: trip.hospital, specialty: trip.specialty, nearer }
    totals.get_or_insert(detour, 0) += trip.admissions
  }

  totals
    .map((detour, admissions) => Detour { ..detour, admissions })
    .sorted_by(it => -it.admissions)
}

pub data Total<K> { of: K, admissions: Int }

// Adds up the counts that have the same key, with the largest total first.
pub fn totals_by<K: Key + Copy + Owned>(counts: [Count], key: fn(Count) -> K) -> List<Total<K>> {
  var totals = Map<K, Int>()
  for count in counts { totals.get_or_insert(key(count), 0) += count.admissions }
  totals.map((of, admissions) => Total { of, admissions }).sorted_by(total => -total.admissions)
}

// The towns that a region shares with `other`, a region of another map.
pub data Overlap { other: Region, towns: List<Size> }

// The largest overlap comes first.
pub fn overlaps(region: Region, others: Regions) -> List<Overlap> {
  others.all
    .map(other => Overlap { other, towns: region.towns.filter(town => other.towns.has(town)) })
    .filter(overlap => not overlap.towns.is_empty())
    .sorted_by(overlap => -overlap.towns.size)
}

// Counts the towns whose traveled region has its main hospital outside their official region.
pub fn towns_led_from_outside(traveled: Regions, official: Regions) -> Int {
  traveled.all
    .filter(region => region.treats_anyone())
    .sum(region => region.towns.count(town => not official.are_together(town, region.hub)))
}
