import ./made_up/admissions
import ./rules/care { Care, Specialty }

test "on the made-up counts, every region meets the target and differs in color from its neighbors" {
  study = Study(towns, admissions.counts_in(2026), Care { specialty: each(Specialty.all) })
  for target in [40, 70, 95] {
    division =
      as_traveled(merge(study, Goal { target, most_towns: towns.size }).outcome, study, target)
    expect division.regions.short_count() == 0
    for border in borders {
      is_same_color = division.colors[border.a] == division.colors[border.b]
      expect is_same_color == division.regions.are_together(border.a, border.b)
    }
  }
}
