// The changes that a planner can make to a draft. Each gives a new draft and leaves the old one
// alone, so a refusal can't change anything.
import ./draft { Draft, Name, Refusal, name_from }
import ./partition { pieces_of }
import ./town { Town }

// A region is known here by any of its towns. So `move` takes `town` to the region of `to`, and
// `join` takes its whole region there. A name is as it was typed.
pub type Edit =
  | move(town: Size, to: Size)
  | split(town: Size, name: Text)
  | join(town: Size, to: Size)
  | rename(town: Size, name: Text)

// Whether an edit names this town, by itself or as part of its region.
spec fn is_named_by(change: Edit, draft: Draft, town: Size) -> Bool {
  match change {
    :move(named, _) | :split(named, _) => town == named
    :join(named, _) | :rename(named, _) => draft.names.get(town) == draft.names.get(named)
  }
}

// The name that those towns are under afterward.
spec fn is_given_by(change: Edit, draft: Draft, name: Name) -> Bool {
  match change {
    :move(_, to) | :join(_, to) => draft.names.get(to) == name
    :split(_, typed) | :rename(_, typed) => name_from(typed) returns given and given == name
  }
}

pub fn edited(draft: Draft, towns: [Town], change: Edit) -> Draft fails Refusal {
  claim if succeeds {
    result.partition.borders == draft.partition.borders
      and result.names.size == draft.names.size
      and every town, name in result.names {
        if is_named_by(change, draft, town) {
          is_given_by(change, draft, name)
        } else {
          name == draft.names[town]
        }
      }
  }

  // A new region or a new name never takes towns into another region unawares.
  claim if succeeds and change is :split(_, _) | :rename(_, _) {
    every a, name in result.names {
      every b, other in result.names {
        if is_named_by(change, draft, a) and not is_named_by(change, draft, b) { name != other }
      }
    }
  }

  moving: List<Size> = match change {
    :move(town, _) | :split(town, _) => {
      cut_off_towns = cut_off(draft, towns, town)
      if not cut_off_towns.is_empty() { fail Refusal.cuts_off(cut_off_towns) }
      [town]
    }
    :join(town, _) | :rename(town, _) => draft.partition.towns_in(draft.partition.region_of[town])
  }

  name = match change {
    :move(_, to) | :join(_, to) => name_next_door(draft, moving, to)
    :split(_, typed) | :rename(_, typed) => unused_name(draft, moving, typed)
  }

  // The towns that move are just those that the claims call named.
  prove every town in 0..draft.names.size { moving.has(town) == is_named_by(change, draft, town) }
  names = List.filled_by(draft.names.size, town => if moving.has(town) {
    copy name
  } else {
    copy draft.names[town]
  })

  Draft(draft.partition.borders, names)
}

fn name_next_door(draft: Draft, moving: [Size], to: Size) -> Name fails Refusal {
  if not draft.partition.regions_beside(moving).has(draft.partition.region_of[to]) {
    fail Refusal.not_next_door
  }

  draft.names[to]
}

fn unused_name(draft: Draft, moving: [Size], typed: Str) -> Name fails Refusal {
  claim if succeeds {
    name_from(typed) returns given
      and given == result
      and every town, other in draft.names { other != result or moving.has(town) }
  }

  name = name_from(typed)
  for town, other in draft.names {
    if other == name and not moving.has(town) { fail Refusal.name_taken(name) }
  }

  name
}

// Returns the towns that would be cut off from the most populous piece of this town's region, if it
// left. Of pieces that are equally populous, the one with the lowest-numbered town stays.
pub fn cut_off(draft: Draft, towns: [Town], leaving: Size) -> List<Size> {
  region_of = draft.partition.region_of
  rest = draft.partition.towns_in(region_of[leaving]).filter(town => town != leaving)
  labels = List.filled_by(region_of.size, town => rest.has(town))
  piece_of = pieces_of(draft.partition.borders, labels).region_of
  largest = rest.min_by(
    town => -rest.filter(it => piece_of[it] == piece_of[town]).sum(it => towns[it].population)
  ) else return []
  rest.filter(town => piece_of[town] != piece_of[largest])
}
