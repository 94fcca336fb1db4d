// Proofs that join the other files' claims, from a year's counts to the figures on the page.
import ./bypass { Bypass, are_the_bypasses, passes_any }
import ./care { Care }
import ./counts { Count, counted, is_for }
import ./flows { Percent }
import ./partition { Partition }
import ./regions { Region, bypassing_from, describe }
import ./study { Study }
import ./town { Town }

// A region's figures and its mark are those of the towns that it lists, for the chosen care.
pub proof fn figures_come_from_the_year(
  partition: Partition,
  towns: [Town],
  names: [Text],
  year: [Count],
  care: Care,
  target: Percent,
) {
  claim if Study(towns, year, care) returns study {
    if describe(partition, towns, names, study, target) returns regions {
      every region in regions.all {
        residents = region.balance.kept + region.balance.sent
        has_figures_of(region, towns, year, care)
          and region.is_short == (residents == 0 or 100 * region.balance.kept < target * residents)
      }
    }
  }

  if Study(towns, year, care) returns study {
    if describe(partition, towns, names, study, target) returns regions {
      prove every region in regions.all { has_figures_of(region, towns, year, care) } by {
        counted_by_towns(year, care, partition.region_of, region.id, region.towns)
        bypassing_by_towns(
          year, care, towns, study.bypasses, partition.region_of, region.id, region.towns,
        )
      }
    }
  }
}

// So is the state's total of bypasses.
pub proof fn bypassing_comes_from_the_year(towns: [Town], year: [Count], care: Care) {
  claim if Study(towns, year, care) returns study {
    study.bypassing() == year.sum(count => if is_for(care, count) and passes_any(towns, count) {
      count.admissions
    } else {
      0
    })
  }

  if Study(towns, year, care) returns study {
    prove study.bypasses.sum(bypass => bypass.trip.admissions)
      == study.bypasses.map(bypass => bypass.trip).sum(trip => trip.admissions)
  }
}

spec fn has_figures_of(region: Region, towns: [Town], year: [Count], care: Care) -> Bool {
  region.balance.kept == trips_in(year, care, region.towns, true, true)
    and region.balance.sent == trips_in(year, care, region.towns, true, false)
    and region.balance.received == trips_in(year, care, region.towns, false, true)
    and region.bypassing == bypassing_in(year, care, towns, region.towns)
}

// The year's admissions for this care, of those who do or don't live in these towns, and who are or
// aren't treated in them.
spec fn trips_in(
  year: [Count],
  care: Care,
  towns: [Size],
  lives_there: Bool,
  is_treated_there: Bool,
) -> Int {
  year.sum(
    count => if is_for(care, count)
        and towns.has(count.home) == lives_there
        and towns.has(count.hospital) == is_treated_there {
      count.admissions
    } else {
      0
    }
  )
}

// The year's admissions for this care, of those who live in `homes` and passed a nearer hospital.
spec fn bypassing_in(year: [Count], care: Care, towns: [Town], homes: [Size]) -> Int {
  year.sum(count => if is_for(care, count) and homes.has(count.home) and passes_any(towns, count) {
    count.admissions
  } else {
    0
  })
}

// It's the same to pick a region's trips by its number or by its list of towns.
proof fn counted_by_towns(
  year: [Count],
  care: Care,
  region_of: [Size],
  region: Size,
  towns: [Size],
) {
  require every town: Size { towns.has(town) == (region_of.get(town) == region) }

  spec counts = year.filter(count => is_for(care, count))
  claim counted(counts, region_of, region, :kept) == trips_in(year, care, towns, true, true)
  claim counted(counts, region_of, region, :sent) == trips_in(year, care, towns, true, false)
  claim counted(counts, region_of, region, :received) == trips_in(year, care, towns, false, true)
}

proof fn bypassing_by_towns(
  year: [Count],
  care: Care,
  towns: [Town],
  found: [Bypass],
  region_of: [Size],
  region: Size,
  homes: [Size],
) {
  require every town: Size { homes.has(town) == (region_of.get(town) == region) }
  require are_the_bypasses(found, towns, year.filter(count => is_for(care, count)))
  claim bypassing_from(found, region_of, region) == bypassing_in(year, care, towns, homes)

  prove bypassing_from(found, region_of, region)
    == found
      .map(bypass => bypass.trip)
      .sum(trip => if homes.has(trip.home) { trip.admissions } else { 0 })
}
