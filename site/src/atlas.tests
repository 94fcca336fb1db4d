import ./helpers/flood_fill { walk }
import ./made_up/admissions
import ./rules/care { Care, Specialty, Urgency }
import ./rules/town { town_numbers }

test "on the made-up counts, every region meets the target and differs in color from its neighbors" {
  study = Study(towns, admissions.counts_in(2026), Care { specialty: each(Specialty.all) })
  for target in [40, 70, 95] {
    division =
      as_traveled(merge(study, Goal { target, most_towns: towns.size }).outcome, study, target)
    expect division.regions.short_count() == 0
    for border in borders {
      is_same_color = division.colors[border.a] == division.colors[border.b]
      expect is_same_color == division.regions.are_together(border.a, border.b)
    }
  }
}

test "on the made-up counts, a walk from each hub covers its region and a plain count agrees" {
  year = admissions.counts_in(2024)
  care = Care { urgency: each(Urgency.all) }
  study = Study(towns, year, care)
  comparison = Comparison(2024, 80, study, merge(study, Goal { target: 80, most_towns: 15 }))
  for regions in [comparison.traveled.regions, comparison.official.regions] {
    expect regions.all.flat_map(region => region.towns).sorted() == town_numbers(towns.size)
    for region in regions.all {
      expect walk(borders, region.hub, region.towns).sorted() == region.towns
      own = year.filter(count => count.urgency == care.urgency and region.towns.has(count.home))
      kept = own.filter(count => region.towns.has(count.hospital)).sum(count => count.admissions)
      expect region.balance.kept == kept
      expect region.is_short == (kept * 100 < 80 * own.sum(count => count.admissions))
    }
  }
}
