// The region that's being looked at. It's chosen by one of its towns, so that it can be found again
// when the regions are redrawn.
import ./atlas { Comparison, Scheme }
import ./rules/care { Care }
import ./rules/counts { Count, counted }
import ./rules/regions { Region, Regions, bypassing_from }
import ./rules/study { Study }
import ./rules/trade { Detour, Total, are_the_detours, detours_from, totals_by, trips_of }

// Which of the region's trips are shown.
pub table Lens | label: Str {
  imports      | "Imports"
  sends        | "Sends away"
  bypasses     | "Bypasses"
}

// `trips` are those that the lens shows.
pub data Selection {
  town: Size,
  scheme: Scheme,
  region: Region,
  lens: Lens,
  trips: List<Count>,
  detours: List<Detour>,
}

spec fn trips_seen(lens: Lens, towns: [Size], study: Study) -> [Count] {
  match lens {
    :imports => study.counts.filter(trip => towns.has(trip.hospital) and not towns.has(trip.home))
    :sends => study.counts.filter(trip => towns.has(trip.home) and not towns.has(trip.hospital))
    :bypasses => study.bypasses.map(bypass => bypass.trip).filter(trip => towns.has(trip.home))
  }
}

pub fn Selection.new(town: Size, lens: Lens, comparison: Comparison, scheme: Scheme) -> Selection {
  claim result.town == town and result.lens == lens and result.scheme == scheme
  claim comparison.by(scheme).regions.all.has(result.region) and result.region.towns.has(town)
  claim result.trips == trips_seen(lens, result.region.towns, comparison.study)
  claim are_the_detours(result.detours, result.region.towns, comparison.study.bypasses)
  claim result.detours.all_distinct(detour => (detour.home, detour.hospital, detour.specialty))

  // The lists add up to the figures that are shown above them.
  claim result.trips.sum(trip => trip.admissions) == lens.admissions(result.region)
  claim result.detours.sum(detour => detour.admissions) == result.region.bypassing

  division = comparison.by(scheme)
  study = comparison.study
  region = division.regions.of(town)
  region_of = division.regions.partition.region_of
  trips = match lens {
    :imports => trips_of(study.counts, region_of, region.id, :received)
    :sends => trips_of(study.counts, region_of, region.id, :sent)
    :bypasses =>
      study.bypasses.map(bypass => bypass.trip).filter(trip => region.towns.has(trip.home))
  }

  proof lists_add_up(study, region_of, region.id, region.towns)
  prove region.balance.sent == counted(study.counts, region_of, region.id, :sent)
  prove region.balance.received == counted(study.counts, region_of, region.id, :received)
  prove region.bypassing == bypassing_from(study.bypasses, region_of, region.id)
  Selection {
    town,
    scheme,
    region,
    lens,
    trips,
    detours: detours_from(region.towns, study.bypasses),
  }
}

// It's the same to pick a region's trips by its number or by its list of towns.
proof fn lists_add_up(study: Study, region_of: [Size], region: Size, towns: [Size]) {
  require every town: Size { towns.has(town) == (region_of.get(town) == region) }
  claim trips_seen(:imports, towns, study).sum(trip => trip.admissions)
    == counted(study.counts, region_of, region, :received)
  claim trips_seen(:sends, towns, study).sum(trip => trip.admissions)
    == counted(study.counts, region_of, region, :sent)
  claim trips_seen(:bypasses, towns, study).sum(trip => trip.admissions)
    == bypassing_from(study.bypasses, region_of, region)
  claim study.bypasses.sum(bypass => if towns.has(bypass.trip.home) {
    bypass.trip.admissions
  } else {
    0
  }) == bypassing_from(study.bypasses, region_of, region)
}

// The trips by the region at their other end, which is known by its hub.
pub fn Selection.by_partner(self, regions: Regions) -> List<Total<Size>> {
  totals_by(
    @trips,
    trip => regions.of(if @lens == :imports { trip.home } else { trip.hospital }).hub,
  )
}

// Once the specialty is chosen, only the urgency is left to tell trips apart.
pub fn Selection.by_kind(self, care: Care) -> List<Total<Text>> {
  totals_by(@trips, trip => if care.specialty is none {
    "{trip.specialty.label}"
  } else {
    "{trip.urgency.label}"
  })
}

pub fn Selection.by_route(self) -> List<Total<(Size, Size)>> {
  totals_by(@trips, trip => (trip.home, trip.hospital))
}

pub fn Lens.admissions(self, region: Region) -> Int {
  match self {
    :imports => region.balance.received
    :sends => region.balance.sent
    :bypasses => region.bypassing
  }
}
