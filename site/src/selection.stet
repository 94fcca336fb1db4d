// The region that's being looked at. It's chosen by one of its towns, so that it can be found again
// when the regions are redrawn.
import ./atlas { Division, Scheme }
import ./rules/counts { Count }
import ./rules/regions { Region }
import ./rules/study { Study }
import ./rules/trade { Detour, detours_from, trips_of }

// Which of the region's trips are shown.
pub table Lens | label: Str {
  imports      | "Imports"
  sends        | "Sends away"
  bypasses     | "Bypasses"
}

// `trips` are those that the lens shows.
pub data Selection {
  town: Size,
  scheme: Scheme,
  region: Region,
  lens: Lens,
  trips: List<Count>,
  detours: List<Detour>,
}

pub fn Selection.new(town: Size, lens: Lens, division: Division, study: Study) -> Selection {
  region = division.regions.of(town)
  region_of = division.regions.partition.region_of
  trips = match lens {
    :imports => trips_of(study.counts, region_of, region.id, :received)
    :sends => trips_of(study.counts, region_of, region.id, :sent)
    :bypasses =>
      study.bypasses.map(bypass => bypass.trip).filter(trip => region.towns.has(trip.home))
  }

  Selection {
    town,
    scheme: division.scheme,
    region,
    lens,
    trips,
    detours: detours_from(region.towns, study.bypasses),
  }
}

pub fn Lens.admissions(self, region: Region) -> Int {
  match self {
    :imports => region.balance.received
    :sends => region.balance.sent
    :bypasses => region.bypassing
  }
}
