// What one region imports and sends away, and how it overlaps the regions of another map.
import ./bypass { Bypass }
import ./care { Specialty }
import ./counts { Count, goes }
import ./flows { Direction, Flow }
import ./regions { Region, Regions }

// Returns the counts that a region keeps, sends or receives.
pub fn trips_of(
  counts: [Count],
  region_of: [Size],
  region: Size,
  direction: Direction,
) -> List<Count> {
  claim result == counts.filter(count => goes(count, region_of, region, direction))

  counts.filter(count => {
    flow = Flow { home: count.home, hospital: count.hospital, admissions: count.admissions }
    flow.direction(region_of, region) == direction
  })
}

// The admissions from one town to one hospital for one specialty, of any urgency, that passed the
// hospital in `nearer`.
pub data Detour {
  home: Size,
  hospital: Size,
  specialty: Specialty,
  nearer: Size,
  admissions: Int = 0,
}

pub spec fn is_part_of(bypass: Bypass, detour: Detour) -> Bool {
  bypass.trip.home == detour.home
    and bypass.trip.hospital == detour.hospital
    and bypass.trip.specialty == detour.specialty
    and bypass.nearer == detour.nearer
}

// Whether `found` has every bypass by a resident of `homes` in exactly one detour, and nothing
// else.
pub spec fn are_the_detours(found: [Detour], homes: [Size], bypasses: [Bypass]) -> Bool {
  found.all_distinct(detour => (detour.home, detour.hospital, detour.specialty, detour.nearer))
    and (every bypass in bypasses {
      homes.has(bypass.trip.home) == found.any(detour => is_part_of(bypass, detour))
    })
    and every detour in found {
      bypasses.any(bypass => is_part_of(bypass, detour))
        and detour.admissions == admissions_in(detour, bypasses)
    }
}

spec fn admissions_in(detour: Detour, bypasses: [Bypass]) -> Int {
  bypasses.sum(bypass => if is_part_of(bypass, detour) { bypass.trip.admissions } else { 0 })
}

spec fn route_of(bypass: Bypass) -> Detour {
  Detour {
    home: bypass.trip.home,
    hospital: bypass.trip.hospital,
    specialty: bypass.trip.specialty,
    nearer: bypass.nearer,
  }
}

// Returns the detours that the residents of `homes` make, with the largest first.
pub fn detours_from(homes: [Size], bypasses: [Bypass]) -> List<Detour> {
  claim are_the_detours(result, homes, bypasses)
  claim result.sum(detour => detour.admissions)
    == bypasses.sum(bypass => if homes.has(bypass.trip.home) { bypass.trip.admissions } else { 0 })
  claim every i in 1..result.size { result[i - 1].admissions >= result[i].admissions }

  var totals = Map<Detour, Int>()
  for at, Bypass { trip, nearer } in bypasses {
    invariant every detour, _ in totals {
      detour.admissions == 0
        and homes.has(detour.home)
        and bypasses[..at].any(bypass => is_part_of(bypass, detour))
    }

    invariant every bypass in bypasses[..at] {
      if homes.has(bypass.trip.home) { totals.has(route_of(bypass)) }
    }

    invariant every detour: Detour {
      if detour.admissions == 0 and homes.has(detour.home) {
        (totals.get(detour) else 0) == admissions_in(detour, bypasses[..at])
      }
    }

    invariant totals.values().sum() == bypasses[..at].sum(bypass => if homes.has(bypass.trip.home) {
      bypass.trip.admissions
    } else {
      0
    })

    if not homes.has(trip.home) { continue }
    detour = Detour { home: trip.home, hospital: trip.hospital, specialty: trip.specialty, nearer }
    totals.get_or_insert(detour, 0) += trip.admissions
  }

  totals
    .map((detour, admissions) => Detour { ..detour, admissions })
    .sorted_by(it => -it.admissions)
}

pub data Total<K> { of: K, admissions: Int }

// Adds up the counts that have the same key, with the largest total first.
pub fn totals_by<K: Key + Copy + Owned>(counts: [Count], key: fn(Count) -> K) -> List<Total<K>> {
  claim result.all_distinct(total => total.of)
  claim every total in result {
    counts.any(count => key(count) == total.of)
      and total.admissions
        == counts.sum(count => if key(count) == total.of { count.admissions } else { 0 })
  }

  claim result.sum(total => total.admissions) == counts.sum(count => count.admissions)
  claim every i in 1..result.size { result[i - 1].admissions >= result[i].admissions }

  var totals = Map<K, Int>()
  for at, count in counts {
    invariant totals.values().sum() == counts[..at].sum(it => it.admissions)
    invariant every of, _ in totals { counts[..at].any(it => key(it) == of) }
    invariant every of: K {
      (totals.get(of) else 0)
        == counts[..at].sum(it => if key(it) == of { it.admissions } else { 0 })
    }

    totals.get_or_insert(key(count), 0) += count.admissions
  }

  totals.map((of, admissions) => Total { of, admissions }).sorted_by(total => -total.admissions)
}

// The towns that a region shares with `other`, a region of another map.
pub data Overlap { other: Region, towns: List<Size> }

// The largest overlap comes first.
pub fn overlaps(region: Region, others: Regions) -> List<Overlap> {
  others.all
    .map(other => Overlap { other, towns: region.towns.filter(town => other.towns.has(town)) })
    .filter(overlap => not overlap.towns.is_empty())
    .sorted_by(overlap => -overlap.towns.size)
}

// Counts the towns whose region on another map has its main hospital outside their official region.
pub fn towns_led_from_outside(others: Regions, official: Regions) -> Int {
  others.all
    .filter(region => region.treats_anyone())
    .sum(region => region.towns.count(town => not official.are_together(town, region.hub)))
}
