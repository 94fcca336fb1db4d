// Trips that pass up a nearer hospital.
import ./care { Specialty }
import ./counts { Count }
import ./town { Town }

// The admissions in `trip` could have gone to the hospital in the town `nearer`.
pub data Bypass { trip: Count, nearer: Size }

// Whether `town` has a hospital that offers the trip's specialty, and is nearer than the one used.
spec fn passes(towns: [Town], trip: Count, town: Town) -> Bool {
  towns.get(trip.home) is some(home)
    and towns.get(trip.hospital) is some(used)
    and town.offers.has(trip.specialty)
    and home.km_to(town) < home.km_to(used)
}

pub fn bypass_of(towns: [Town], trip: Count) -> Bypass? {
  require trip.home < towns.size and trip.hospital < towns.size
  claim (result is not none) == any town in towns { passes(towns, trip, town) }
  claim if result is some(bypass) {
    bypass.trip == trip and bypass.nearer < towns.size and passes(towns, trip, towns[bypass.nearer])
  }

  home = towns[trip.home]
  nearer = try nearest_offering(towns, home, trip.specialty)
  if home.km_to(towns[nearer]) >= home.km_to(towns[trip.hospital]) { return none }
  Bypass { trip, nearer }
}

// Each trip is judged by its own specialty, even when several are being looked at together.
pub fn bypasses(towns: [Town], trips: [Count]) -> List<Bypass> {
  // No hospital is ever said to be bypassed for care that it doesn't offer.
  claim every bypass in result {
    towns.get(bypass.nearer) is some(town) and town.offers.has(bypass.trip.specialty)
  }

  claim every bypass in result {
    towns.get(bypass.nearer) is some(town) and passes(towns, bypass.trip, town)
  }

  // Nobody who was treated in their own town is said to have bypassed anything.
  claim every bypass in result { bypass.trip.home != bypass.trip.hospital }
  claim result.map(bypass => bypass.trip)
    == trips.filter(trip => towns.any(town => passes(towns, trip, town)))

  var found = List<Bypass>()
  for trip in trips {
    if bypass_of(towns, trip) is some(bypass) { found.push(bypass) }
  }

  found
}

fn nearest_offering(towns: [Town], home: Town, specialty: Specialty) -> Size? {
  claim (result is none) == every town in towns { not town.offers.has(specialty) }
  claim if result is some(nearest) {
    nearest < towns.size and towns[nearest].offers.has(specialty) and every town in towns {
      if town.offers.has(specialty) { home.km_to(towns[nearest]) <= home.km_to(town) }
    }
  }

  var nearest: Size? = none
  for number, town in towns {
    if not town.offers.has(specialty) { continue }
    if nearest is not some(best) or home.km_to(town) < home.km_to(towns[best]) { nearest = number }
  }

  nearest
}
