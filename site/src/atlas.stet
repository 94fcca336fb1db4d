// The rules, applied to the made-up state.
import ./drawing/colors { colors_of }
import ./made_up/official
import ./made_up/state { borders, towns }
import ./rules/draft { Draft, name_from }
import ./rules/flows { Percent }
import ./rules/merging { Goal, Merging, are_all_allowed, is_settled, merge_towns }
import ./rules/partition { Partition }
import ./rules/regions { Regions, describe, tells_of }
import ./rules/study { Study }

pub table Scheme | label: Str {
  traveled       | "As traveled"
  official       | "Official"
  draft          | "Draft"
}

// The map that this one is compared with.
pub fn Scheme.other(self) -> Scheme {
  if self == :official { :traveled } else { :official }
}

// One way of dividing the state, ready to draw. `colors` has each town's.
pub data Division { scheme: Scheme, regions: Regions, colors: List<Int?> }

const town_names: List<Text> = towns.map(town => town.name)
const official_names: List<Text> = official.assigned.map(region => region.label)

pub fn merge(study: Study, goal: Goal) -> Merging {
  claim result.outcome.borders == borders and result.outcome.region_of.size == towns.size
  claim are_all_allowed(result.merges, towns.size, study.flows, goal)
  claim is_settled(result.outcome, study.flows, goal)

  merge_towns(towns.size, borders, study.flows, goal)
}

pub fn as_traveled(partition: Partition, study: Study, target: Percent) -> Division {
  claim result.scheme == :traveled and result.regions.partition == partition
  claim tells_of(result.regions, study, target)

  regions = describe(partition, towns, town_names, study, target)
  Division { scheme: :traveled, colors: colors_of(regions), regions }
}

fn as_official(study: Study, target: Percent) -> Division {
  regions = describe(official.regions, towns, official_names, study, target)
  Division { scheme: :official, colors: colors_of(regions), regions }
}

pub fn as_drafted(draft: Draft, study: Study, target: Percent) -> Division {
  claim result.scheme == :draft and result.regions.partition == draft.partition
  claim tells_of(result.regions, study, target)
  claim every region in result.regions.all {
    every town in region.towns { draft.names.get(town) is some(name) and name == region.name }
  }

  regions = describe(draft.partition, towns, draft.names.map(name => Text(name)), study, target)
  Division { scheme: :draft, colors: colors_of(regions), regions }
}

pub fn Division.to_draft(self) -> Draft {
  Draft(borders, List.filled_by(towns.size, town => name_from(@regions.of(town).name))) catch _ {
    panic("a map's regions are connected, and have names of their own")
  }
}

// The number in the name of a town's color class.
pub fn Division.paint(self, town: Size) -> Int { @colors[town] else -1 }

// The maps, for one kind of care in one year.
pub type Comparison {
  pub readonly year: Int,
  pub readonly target: Percent,
  pub readonly study: Study,
  pub readonly traveled: Division,
  pub readonly official: Division,
  pub readonly draft: Division?,
}
  // The maps are judged by the same counts and the same target.
  claim @traveled.scheme == :traveled and tells_of(@traveled.regions, @study, @target)
  claim @official.scheme == :official and tells_of(@official.regions, @study, @target)
  claim if @draft is some(drafted) {
    drafted.scheme == :draft and tells_of(drafted.regions, @study, @target)
  }

pub fn Comparison.new(
  year: Int,
  target: Percent,
  study: Study,
  merging: Merging,
  draft: Draft? = none,
) -> Comparison {
  claim result.year == year and result.target == target and result.study == study
  claim result.traveled.regions.partition == merging.outcome
  claim result.official.regions.partition == official.regions
  claim result.draft?.regions.partition == draft?.partition

  Comparison {
    year,
    target,
    study,
    traveled: as_traveled(merging.outcome, study, target),
    official: as_official(study, target),
    draft: draft.map(it => as_drafted(it, study, target)),
  }
}

// No draft alters the official or the traveled map, or any of their figures.
pub proof fn draft_alters_nothing(
  year: Int,
  target: Percent,
  study: Study,
  merging: Merging,
  draft: Draft,
) {
  claim if Comparison(year, target, study, merging, draft) returns drafted {
    if Comparison(year, target, study, merging) returns plain {
      drafted.official == plain.official and drafted.traveled == plain.traveled
    }
  }
}

pub fn Comparison.has(self, scheme: Scheme) -> Bool { scheme != :draft or @draft is not none }

pub fn Comparison.schemes(self) -> List<Scheme> { Scheme.all.filter(scheme => @has(scheme)) }

pub fn Comparison.by(self, scheme: Scheme) -> read Division {
  require @has(scheme)
  claim result.scheme == scheme and (result == @official or result == @traveled or result == @draft)

  if scheme == :draft and @draft is some(drafted) { return drafted }
  if scheme == :official { @official } else { @traveled }
}

pub fn Comparison.title(self) -> Text { "{@study.care.label()} · {@year}" }
