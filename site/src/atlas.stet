// The rules, applied to the made-up state.
import ./drawing/colors { colors_of }
import ./made_up/official
import ./made_up/state { borders, towns }
import ./rules/flows { Percent }
import ./rules/merging { Goal, Merging, merge_towns }
import ./rules/partition { Partition }
import ./rules/regions { Regions, describe }
import ./rules/study { Study }

pub table Scheme | label: Str {
  traveled       | "As traveled"
  official       | "Official"
}

pub fn Scheme.other(self) -> Scheme {
  if self == :official { :traveled } else { :official }
}

// One way of dividing the state, ready to draw. `colors` has each town's.
pub data Division { scheme: Scheme, regions: Regions, colors: List<Int?> }

const town_names: List<Text> = towns.map(town => town.name)
const official_names: List<Text> = official.assigned.map(region => region.label)

pub fn merge(study: Study, goal: Goal) -> Merging {
  merge_towns(towns.size, borders, study.flows, goal)
}

pub fn as_traveled(partition: Partition, study: Study, target: Percent) -> Division {
  regions = describe(partition, towns, town_names, study, target)
  Division { scheme: :traveled, colors: colors_of(regions), regions }
}

fn as_official(study: Study, target: Percent) -> Division {
  regions = describe(official.regions, towns, official_names, study, target)
  Division { scheme: :official, colors: colors_of(regions), regions }
}

// The number in the name of a town's color class.
pub fn Division.paint(self, town: Size) -> Int { @colors[town] else -1 }

// Both maps, for one kind of care in one year.
pub data Comparison {
  year: Int,
  target: Percent,
  study: Study,
  traveled: Division,
  official: Division,
}

pub fn Comparison.new(year: Int, target: Percent, study: Study, merging: Merging) -> Comparison {
  Comparison {
    year,
    target,
    study,
    traveled: as_traveled(merging.outcome, study, target),
    official: as_official(study, target),
  }
}

pub fn Comparison.by(self, scheme: Scheme) -> read Division {
  if scheme == :official { @official } else { @traveled }
}

pub fn Comparison.title(self) -> Text { "{@study.care.label()} · {@year}" }
