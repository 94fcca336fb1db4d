// Moves many towns of a draft at once, holding back those that would leave a region in pieces.
import ./draft { Draft, Name }
import ./partition { Border, are_joined_up, fence_parts_none, pieces_of }
import ./town { town_numbers }

// Whether every region would be connected, if just the towns in `group` went where they're wanted.
pub spec fn can_move(draft: Draft, wanted: [Name], group: [Int]) -> Bool {
  are_joined_up(
    draft.partition.borders,
    range_list(0, draft.names.size)
      .map(it => if group.has(it) { wanted[it] } else { draft.names[it] }),
  )
}

// Whether no town that's away from where it's wanted could go there, alone or with one other.
pub spec fn is_stuck(draft: Draft, wanted: [Name]) -> Bool {
  every a, name in draft.names {
    if name != wanted[a] {
      not can_move(draft, wanted, [a]) and every b, other in draft.names {
        if a < b and other != wanted[b] { not can_move(draft, wanted, [a, b]) }
      }
    }
  }
}

// `wanted` has one of the draft's names for each town. A town goes there, or stays where it is.
pub fn move_until_stuck(draft: Draft, wanted: [Name]) -> Draft {
  require wanted.size == draft.names.size
  spec borders = draft.partition.borders
  claim result.partition.borders == borders and result.names.size == wanted.size
  claim every town, name in result.names { name == wanted[town] or name == draft.names[town] }

  // No town is held back if all could move, and no one or two that are held back could now move.
  claim if are_joined_up(borders, wanted) { result.names == wanted }
  claim is_stuck(result, wanted)

  // Each move can open the way for another, so the search starts again after it.
  var reached = copy draft
  loop {
    reached = move_next_group(reached, wanted) else return reached
  }
}

// Moves the first group of towns that it finds can move, or returns none if it finds no group. One
// move can also close the way for another, so the order of the tries decides who's held back.
fn move_next_group(draft: Draft, wanted: [Name]) -> Draft? {
  require wanted.size == draft.names.size
  spec borders = draft.partition.borders
  claim if result is some(next) {
    next.partition.borders == borders
      and next.names.size == wanted.size
      and every town, name in next.names { name == wanted[town] or name == draft.names[town] }
  }

  claim if are_joined_up(borders, wanted) { (result?.names else draft.names) == wanted }
  claim if result is none { is_stuck(draft, wanted) }

  waiting = town_numbers(wanted.size).filter(town => draft.names[town] != wanted[town])
  if waiting.is_empty() { return none }

  // Everyone is tried first, since no town may be held back if all can move.
  prove wanted == range_list(0, draft.names.size)
    .map(it => if waiting.has(it) { wanted[it] } else { draft.names[it] })
  prove can_move(draft, wanted, waiting) == are_joined_up(borders, wanted)
  if try_moving(draft, wanted, waiting) is some(next) { return next }

  // Next come all but those that look to be at fault. This moves most towns in one go, and keeps
  // together the larger groups that the tries below would miss or break up.
  group = guess_group(draft, wanted, waiting)
  if not group.is_empty() and try_moving(draft, wanted, group) is some(next) { return next }

  // That guess can blame a town wrongly, so each is tried alone.
  for at, town in waiting {
    invariant every earlier in waiting[..at] { not can_move(draft, wanted, [earlier]) }

    if try_moving(draft, wanted, [town]) is some(next) { return next }
  }

  // Two may be able to move only together. There can be thousands of pairs, so they're last.
  for at, a in waiting {
    invariant every earlier in waiting[..at] {
      every other in waiting {
        other <= earlier or not can_move(draft, wanted, [earlier, other])
      }
    }

    for b in waiting {
      if a < b and try_moving(draft, wanted, [a, b]) is some(next) { return next }
    }
  }

  none
}

// Returns the draft with just this group where they're wanted, or none if a region would be in
// pieces.
fn try_moving(draft: Draft, wanted: [Name], group: [Size]) -> Draft? {
  require wanted.size == draft.names.size and every town in group { town < wanted.size }
  claim (result is not none) == can_move(draft, wanted, group)
  claim if result is some(next) {
    next.partition.borders == draft.partition.borders
      and next.names.size == wanted.size
      and every town, name in next.names {
        name == if group.has(town) { wanted[town] } else { draft.names[town] }
      }
  }

  names = names_if_moved(draft, wanted, group)

  // Making a draft is slow, and this quickly rules out most groups.
  if group.any(town => is_isolated(draft.partition.borders, names, town)) { return none }
  Draft(draft.partition.borders, names) catch refusal {
    if refusal is :in_pieces(_) {
      none
    } else {
      panic("a draft's own names differ from each other")
    }
  }
}

// Returns the name of each town's region, whether or not that leaves the regions connected.
fn names_if_moved(draft: Draft, wanted: [Name], group: [Size]) -> List<Name> {
  List.filled_by(draft.names.size, town => if group.has(town) {
    copy wanted[town]
  } else {
    copy draft.names[town]
  })
}

// Whether a town's region has other towns, but none that borders it.
fn is_isolated(borders: [Border], names: [Name], town: Size) -> Bool {
  require town < names.size
    and every border in borders { border.a < names.size and border.b < names.size }
  claim if result { not are_joined_up(borders, names) }

  if borders.any(it => (it.a == town or it.b == town) and names[it.a] == names[it.b]) {
    return false
  }

  for other, name in names {
    if other != town and name == names[town] {
      proof fence_parts_none(
        borders,
        names,
        range_list(0, names.size).map(it => it == town),
        town,
        other,
      )
      return true
    }
  }

  false
}

// Returns towns that can move together. It starts from all of them, and not from none, since some
// can move only if others do. `try_moving` has the last word, so no proved rule rests on this.
fn guess_group(draft: Draft, wanted: [Name], waiting: [Size]) -> List<Size> {
  var moving = waiting.list()
  loop {
    held = culprits(draft, names_if_moved(draft, wanted, moving))
    if held.is_empty() { return moving }
    moving.retain(town => not held.has(town))
  }
}

// Returns moved towns that are to blame for a region in pieces. It's empty if all are connected.
fn culprits(draft: Draft, names: [Name]) -> List<Size> {
  pieces = pieces_of(draft.partition.borders, names)
  (piece_of, sizes) = (pieces.region_of, pieces.sizes())
  towns = town_numbers(names.size)
  staying = towns.filter(town => names[town] == draft.names[town])

  // A region goes on from a town that stays in it, or from its largest piece if none does.
  var roots = Map<Name, Size>()
  for town in staying + towns.sorted_by(town => -sizes[piece_of[town]]) {
    _ = roots.get_or_insert(names[town], town)
  }

  apart = towns.filter(town => roots.get(names[town]).map(root => piece_of[root]) != piece_of[town])

  // First blame the newcomers that reach neither their region's root nor any town that stays in it.
  strays = apart.filter(town => not staying.any(it => piece_of[it] == piece_of[town]))
  if not strays.is_empty() { return strays }

  // Otherwise a town that stays has been cut off, and those that were its way to the root are
  // blamed.
  cut_off = apart.first_where(town => staying.has(town)) else return []
  bridge(draft, names, cut_off, roots.get(names[cut_off]) else panic("a region has a root"))
}

// Returns the fewest towns that have to stay in a region, for two that do stay to reach each other.
fn bridge(draft: Draft, names: [Name], from: Size, to: Size) -> List<Size> {
  region = names[from]
  var needed: List<List<Size>?> = List.filled(names.size, none)
  needed[from] = []
  var has_improved = true
  while has_improved {
    has_improved = false
    for Border { a, b } in draft.partition.borders {
      for (here, next) in [(a, b), (b, a)] {
        if names[next] != region and draft.names[next] != region { continue }
        var route = copy needed[here] else continue
        if names[next] != region { route.push(next) }
        if needed[next] is some(known) and known.size <= route.size { continue }
        (needed[next], has_improved) = (route, true)
      }
    }
  }

  needed[to] else panic("the region was connected before the moves")
}
