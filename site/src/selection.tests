import ./made_up/admissions
import ./made_up/state { towns }
import ./rules/care { Care }
import ./rules/merging { Goal }
import ./rules/town { town_numbers }

// The claims say nothing of a call that panics, and this measures without `km_to`.
test "on the made-up counts, every region can be selected, and its detours name the nearest hospital" {
  study = Study(towns, admissions.counts_in(2026), Care { urgency: :elective })
  merging = atlas.merge(study, Goal { target: 80, most_towns: 15 })
  draft = atlas.as_traveled(merging.after(100), study, 80).to_draft()
  comparison = Comparison(2026, 80, study, merging, draft)
  for scheme in Scheme.all {
    var listed = 0
    for region in comparison.by(scheme).regions.all {
      for lens in Lens.all {
        expect Selection(region.hub, lens, comparison, scheme).region == region
      }

      for detour in Selection(region.hub, :bypasses, comparison, scheme).detours {
        offering = town_numbers(towns.size).filter(it => towns[it].offers.has(detour.specialty))
        expect offering.has(detour.nearer)
        expect offering.map(it => km(detour.home, it)).min() == km(detour.home, detour.nearer)
        expect km(detour.home, detour.nearer) < km(detour.home, detour.hospital)
        listed += detour.admissions
      }
    }

    expect listed == study.bypassing() and listed > 0
  }
}

fn km(from: Int, to: Int) -> Int {
  (across, down) = (Int(towns[from].x) - towns[to].x, Int(towns[from].y) - towns[to].y)
  ((4 * (across * across + down * down)).isqrt() + 1) / 2
}
