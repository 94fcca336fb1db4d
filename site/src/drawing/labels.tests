import ../atlas { Comparison }
import ../helpers/places { number_of, town_drawn_at }
import ../made_up/admissions
import ../made_up/state { borders }
import ../rules/draft { Draft, name_from }
import ../rules/care { Care }
import ../rules/editing { edited }
import ../rules/flows { Percent }
import ../rules/merging { Goal }
import ../rules/study { Study }
import ./marks { hospital_areas, hospital_radii }

test "whichever town is pinned, labels keep off it and each other, and the official ones all stay" {
  study = Study(towns, admissions.counts_in(2026), Care { specialty: :obstetrics })
  comparison = Comparison(2026, 85, study, atlas.merge(study, Goal { target: 85, most_towns: 10 }))
  hospitals = hospital_areas(hospital_radii(study, 1.0))
  size = each(0.5, 1.0, 1.4)
  for town in 0..towns.size {
    pin = Pin { town, is_name_under: size < 0.55 }
    for division in [comparison.traveled, comparison.official] {
      labels = labels_among(division, hospitals, pin, size)
      is_named = towns_named_by(labels, division.scheme).has(town)
      for i, label in labels {
        expect not label.spot.covers([pin.head(size)], size)
        expect is_named or not label.spot.covers([pin.name(size)], size)
        expect not label.spot.crowds(labels[..i].map(it => it.spot), size)
      }

      expect division.scheme == :traveled or labels.size == 10
    }
  }
}

test "when the label that was to name the pinned town finds no place, the others keep off its name" {
  study = Study(towns, admissions.counts_in(2026), Care { specialty: :general })
  merging = atlas.merge(study, Goal { target: 70, most_towns: 125 })
  division = atlas.as_traveled(merging.outcome, study, 70)
  (pin, size) = (Pin { town: number_of("Caripoema"), is_name_under: false }, 1.43)
  labels = labels_among(division, hospital_areas(hospital_radii(study, 1.0)), pin, size)
  expect bookings_for(division, size).any(booking => booking.region.hub == pin.town)
  expect not towns_named_by(labels, :traveled).has(pin.town)
  expect labels.all(label => not label.spot.covers([pin.name(size)], size))
}

test "a label that covers nothing gets its first choice" {
  study = Study(towns, admissions.counts_in(2026), Care {})
  comparison = Comparison(2026, 70, study, atlas.merge(study, Goal { target: 70, most_towns: 125 }))
  expect labels_among(comparison.official, [], none, 1.0)
    == bookings_for(comparison.official, 1.0)
      .map(it => Label { region: it.region, spot: it.first_choice })
}

test "a draft's label is on its own land, even if it's a ring round a town with no hospital" {
  hole = towns.find_where(town => town.name == "Jacitinã") else panic("that's a town")
  names = List.filled_by(towns.size, town => {
    is_next_door = borders.any(it => [it.a, it.b].has(hole) and [it.a, it.b].has(town))
    name_from(if town == hole { "Hole" } else if is_next_door { "Ring" } else { "Rest" })
  })

  study = Study(towns, admissions.counts_in(2026), Care {})
  labels = labels_among(atlas.as_drafted(Draft(borders, names), study, 70), [], none, 0.3)
  expect labels.map(label => label.region.name).sorted() == ["Hole", "Rest", "Ring"]
  expect labels.all(label => owns(label.region, label.spot.at))
}

test "a draft's large region keeps its label when it's given a long name" {
  study = Study(towns, admissions.counts_in(2026), Care {})
  merging = atlas.merge(study, Goal { target: 70, most_towns: 125 })
  draft = atlas.as_traveled(merging.outcome, study, 70).to_draft()
  renamed = edited(draft, towns, :rename(1, "Região Central do Vale de Santa Iolanda"))
  expect labels_among(atlas.as_drafted(renamed, study, 70), [], none, each(1.0, 1.3, 1.65)).size
    == 7
}

type Place = Size where it < 125
type Letters = Size where 1 <= it <= 37

// How large the words are drawn, from a wide screen that's zoomed in to a phone that isn't.
const sizes: List<F64> = [0.12, 0.3, 0.54, 0.8, 1.0, 1.2, 1.43, 1.65, 1.7]

test "on any map, at any size, a label's middle is on its own land or nearest to it" (
  care: Care,
  target: Percent,
  limit: Place,
  step: Place,
  letters: Letters,
  pinned: Place?,
) {
  set_time_limit(3m)
  study = Study(towns, admissions.counts_in(2026), care)
  merging = atlas.merge(study, Goal { target, most_towns: limit + 1 })
  comparison = Comparison(2026, target, study, merging)
  replayed = merging.after(min(step, merging.merges.size))
  names = merging.outcome.region_of.map(region => name_from("{"n".repeat(letters)}{region}"))
  hospitals = hospital_areas(hospital_radii(study, 1.0))
  for division in [
    comparison.traveled,
    comparison.official,
    atlas.as_traveled(replayed, study, target),
    atlas.as_drafted(Draft(borders, names), study, target),
  ] {
    expect_well_placed(labels_among(division, [], none, 1.65), 1.65)
    for size in sizes {
      pin = pinned.map(town => Pin { town, is_name_under: size < 0.55 })
      labels = labels_among(division, hospitals, pin, size)
      expect_well_placed(labels, size)
      expect labels.all(
        label => not label.spot.covers(pin.map(it => [it.head(size)]) else [], size)
      )
    }
  }
}

// The two lines reach from 12 pixels above `at` to 17 below it.
fn expect_well_placed(labels: [Label], size: F64) {
  for i, label in labels {
    at = label.spot.at
    expect label.region.towns.has(town_drawn_at(Point { ..at, y: at.y + 2.5 * size }))
    expect not label.spot.crowds(labels[..i].map(it => it.spot), size)
  }
}
