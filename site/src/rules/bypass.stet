// Trips that pass up a nearer hospital.
import ./care { Specialty }
import ./counts { Count }
import ./town { Town }

// The admissions in `trip` could have gone to the hospital in the town `nearer`.
pub data Bypass { trip: Count, nearer: Size }

// Whether `town` has a hospital that offers the trip's specialty, and is nearer than the one used.
spec fn passes(towns: [Town], trip: Count, town: Town) -> Bool {
  towns.get(trip.home) is some(home)
    and towns.get(trip.hospital) is some(used)
    and town.offers.has(trip.specialty)
    and home.km_to(town) < home.km_to(used)
}

pub spec fn passes_any(towns: [Town], trip: Count) -> Bool {
  towns.any(town => passes(towns, trip, town))
}

// Whether the hospital in `nearer` is passed, and no other that offers the specialty is nearer
// still. Of two that are equally near it's the first, so one route never names both.
pub spec fn passes_nearest(towns: [Town], trip: Count, nearer: Size) -> Bool {
  towns.get(trip.home) is some(home)
    and towns.get(nearer) is some(named)
    and passes(towns, trip, named)
    and every number, town in towns {
      if town.offers.has(trip.specialty) {
        home.km_to(named) < home.km_to(town)
          or (home.km_to(named) == home.km_to(town) and nearer <= number)
      }
    }
}

// Whether `found` has just the trips that pass a hospital, each with the nearest one.
pub spec fn are_the_bypasses(found: [Bypass], towns: [Town], trips: [Count]) -> Bool {
  found.map(bypass => bypass.trip) == trips.filter(trip => passes_any(towns, trip))
    and every bypass in found { passes_nearest(towns, bypass.trip, bypass.nearer) }
}

pub fn bypass_of(towns: [Town], trip: Count) -> Bypass? {
  require trip.home < towns.size and trip.hospital < towns.size
  claim (result is not none) == any town in towns { passes(towns, trip, town) }
  claim if result is some(bypass) {
    bypass.trip == trip and passes_nearest(towns, trip, bypass.nearer)
  }

  home = towns[trip.home]
  nearer = try nearest_offering(towns, home, trip.specialty)
  if home.km_to(towns[nearer]) >= home.km_to(towns[trip.hospital]) { return none }
  Bypass { trip, nearer }
}

// Each trip is judged by its own specialty, even when several are being looked at together.
pub fn bypasses(towns: [Town], trips: [Count]) -> List<Bypass> {
  claim are_the_bypasses(result, towns, trips)

  // No hospital is ever said to be bypassed for care that it doesn't offer.
  claim every bypass in result {
    towns.get(bypass.nearer) is some(town) and town.offers.has(bypass.trip.specialty)
  }

  // Nobody who was treated in their own town is said to have bypassed anything.
  claim every bypass in result { bypass.trip.home != bypass.trip.hospital }

  var found = List<Bypass>()
  for trip in trips {
    if bypass_of(towns, trip) is some(bypass) { found.push(bypass) }
  }

  found
}

fn nearest_offering(towns: [Town], home: Town, specialty: Specialty) -> Size? {
  claim (result is none) == every town in towns { not town.offers.has(specialty) }
  claim if result is some(nearest) {
    nearest < towns.size and towns[nearest].offers.has(specialty) and every number, town in towns {
      if town.offers.has(specialty) {
        home.km_to(towns[nearest]) < home.km_to(town)
          or (home.km_to(towns[nearest]) == home.km_to(town) and nearest <= number)
      }
    }
  }

  var nearest: Size? = none
  for number, town in towns {
    if not town.offers.has(specialty) { continue }
    if nearest is not some(best) or home.km_to(town) < home.km_to(towns[best]) { nearest = number }
  }

  nearest
}
