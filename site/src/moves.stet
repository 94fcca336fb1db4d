// Where a town of the draft could move, and what each move would do.
import ./atlas { Comparison, as_drafted }
import ./made_up/state { towns }
import ./rules/draft { Draft }
import ./rules/editing { edited }
import ./rules/name_order { by_character_code }
import ./rules/regions { Region, Regions }

// The region that a town leaves and the one that it enters, as they'd be afterward. `left` is none
// if that was its last town.
pub data Outcome { left: Region?, entered: Region }

// Returns the regions that border any of these towns, by the character codes of their names.
pub fn neighbors_of(members: [Size], regions: Regions) -> List<Region> {
  regions.partition.regions_beside(members)
    .map(id => copy regions.of(id))
    .sorted_by(it => by_character_code(it.name))
}

// Returns none if the move would be refused.
pub fn outcome_of(town: Size, to: Size, draft: Draft, comparison: Comparison) -> Outcome? {
  moved = edited(draft, towns, :move(town, to)) catch _ { return none }
  regions = as_drafted(moved, comparison.study, comparison.target).regions
  Outcome {
    left: regions.all.first_where(region => region.name == draft.names[town]),
    entered: regions.of(town),
  }
}
