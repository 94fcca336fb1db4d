// Moves many towns of a draft at once, holding back those that would leave a region in pieces.
import ./draft { Draft, Name }
import ./partition { Border, are_joined_up, fence_parts_none, pieces_of }
import ./town { town_numbers }

// Whether every region would be connected, if just the towns `a` and `b` went where they're wanted.
// They may be the same town.
pub spec fn can_move(draft: Draft, wanted: [Name], a: Int, b: Int) -> Bool {
  are_joined_up(
    draft.partition.borders,
    range_list(0, draft.names.size)
      .map(it => if it == a or it == b { wanted[it] } else { draft.names[it] }),
  )
}

// Whether no town that's away from where it's wanted could go there, alone or with one other.
pub spec fn is_stuck(draft: Draft, wanted: [Name]) -> Bool {
  every a, name in draft.names {
    every b, other in draft.names {
      if a <= b and name != wanted[a] and other != wanted[b] { not can_move(draft, wanted, a, b) }
    }
  }
}

// `wanted` has one of the draft's names for each town. A town goes there, or stays where it is.
pub fn moved_toward(draft: Draft, wanted: [Name]) -> Draft {
  require wanted.size == draft.names.size
  spec borders = draft.partition.borders
  claim result.partition.borders == borders and result.names.size == wanted.size
  claim every town, name in result.names { name == wanted[town] or name == draft.names[town] }

  // No town is held back if all could move, and no one or two that are held back could now move.
  claim if are_joined_up(borders, wanted) { result.names == wanted }
  claim is_stuck(result, wanted)

  var reached = copy draft
  loop { reached = step_toward(reached, wanted) else return reached }
}

// Holding one town back can open the way for another, so this is repeated until it returns none.
fn step_toward(draft: Draft, wanted: [Name]) -> Draft? {
  require wanted.size == draft.names.size
  spec borders = draft.partition.borders
  claim if result is some(next) {
    next.partition.borders == borders
      and next.names.size == wanted.size
      and every town, name in next.names { name == wanted[town] or name == draft.names[town] }
  }

  claim if are_joined_up(borders, wanted) { (result?.names else draft.names) == wanted }
  claim if result is none { is_stuck(draft, wanted) }

  waiting = town_numbers(wanted.size).filter(town => draft.names[town] != wanted[town])
  if waiting.is_empty() { return none }
  if regrouped(draft, wanted) is some(next) { return next }
  group = proposal(draft, wanted, waiting)
  if not group.is_empty() and regrouped(draft, names_after(draft, wanted, group)) is some(next) {
    return next
  }

  for at, town in waiting {
    invariant every earlier in waiting[..at] { not can_move(draft, wanted, earlier, earlier) }

    if moved(draft, wanted, town, town) is some(next) { return next }
  }

  for at, a in waiting {
    invariant every earlier in waiting[..at] {
      every other in waiting {
        other <= earlier or not can_move(draft, wanted, earlier, other)
      }
    }

    for b in waiting {
      if a < b and moved(draft, wanted, a, b) is some(next) { return next }
    }
  }

  none
}

// Returns the draft with just these two towns where they're wanted, or none if they can't move.
fn moved(draft: Draft, wanted: [Name], a: Size, b: Size) -> Draft? {
  require wanted.size == draft.names.size and a < wanted.size and b < wanted.size
  claim (result is not none) == can_move(draft, wanted, a, b)
  claim if result is some(next) {
    next.partition.borders == draft.partition.borders
      and next.names.size == wanted.size
      and every town, name in next.names { name == wanted[town] or name == draft.names[town] }
  }

  names = names_after(draft, wanted, [a, b])
  prove names == range_list(0, wanted.size)
    .map(it => if it == a or it == b { wanted[it] } else { draft.names[it] })

  // There can be thousands of pairs to try, and this quickly rules out most.
  if [a, b].any(town => is_stranded(draft.partition.borders, names, town)) { return none }
  regrouped(draft, names)
}

// Whether a town's region has other towns, but none that borders it.
fn is_stranded(borders: [Border], names: [Name], town: Size) -> Bool {
  require town < names.size
    and every border in borders { border.a < names.size and border.b < names.size }
  claim if result { not are_joined_up(borders, names) }

  if borders.any(it => (it.a == town or it.b == town) and names[it.a] == names[it.b]) {
    return false
  }

  for other, name in names {
    if other != town and name == names[town] {
      proof fence_parts_none(
        borders,
        names,
        range_list(0, names.size).map(it => it == town),
        town,
        other,
      )
      return true
    }
  }

  false
}

// Returns none if a region would be in pieces.
fn regrouped(draft: Draft, names: [Name]) -> Draft? {
  require names.size == draft.names.size
  claim (result is not none) == are_joined_up(draft.partition.borders, names)
  claim if result is some(next) {
    next.names == names and next.partition.borders == draft.partition.borders
  }

  Draft(draft.partition.borders, names) catch refusal {
    if refusal is :in_pieces(_) {
      none
    } else {
      panic("a draft's own names differ from each other")
    }
  }
}

fn names_after(draft: Draft, wanted: [Name], moving: [Size]) -> List<Name> {
  List.filled_by(draft.names.size, town => if moving.has(town) {
    copy wanted[town]
  } else {
    copy draft.names[town]
  })
}

// Returns towns that can move together. It starts from all of them, and not from none, since some
// can move only if others do. Draft.new has the last word, so no proved rule rests on this.
fn proposal(draft: Draft, wanted: [Name], waiting: [Size]) -> List<Size> {
  var moving = waiting.list()
  loop {
    held = culprits(draft, names_after(draft, wanted, moving))
    if held.is_empty() { return moving }
    moving.retain(town => not held.has(town))
  }
}

// Returns moved towns that are to blame for a region in pieces. It's empty if all are connected.
fn culprits(draft: Draft, names: [Name]) -> List<Size> {
  pieces = pieces_of(draft.partition.borders, names)
  (piece_of, sizes) = (pieces.region_of, pieces.sizes())
  towns = town_numbers(names.size)
  staying = towns.filter(town => names[town] == draft.names[town])

  // A region goes on from a town that stays in it, or from its largest piece if none does.
  var roots = Map<Name, Size>()
  for town in staying + towns.sorted_by(town => -sizes[piece_of[town]]) {
    _ = roots.get_or_insert(names[town], town)
  }

  apart = towns.filter(town => roots.get(names[town]).map(root => piece_of[root]) != piece_of[town])
  strays = apart.filter(town => not staying.any(it => piece_of[it] == piece_of[town]))
  if not strays.is_empty() { return strays }
  stranded = apart.first_where(town => staying.has(town)) else return []
  bridge(draft, names, stranded, roots.get(names[stranded]) else panic("a region has a root"))
}

// Returns the fewest towns that have to stay in a region, for two that do stay to reach each other.
fn bridge(draft: Draft, names: [Name], from: Size, to: Size) -> List<Size> {
  region = names[from]
  var needed: List<List<Size>?> = List.filled(names.size, none)
  needed[from] = []
  var has_improved = true
  while has_improved {
    has_improved = false
    for Border { a, b } in draft.partition.borders {
      for (here, next) in [(a, b), (b, a)] {
        if names[next] != region and draft.names[next] != region { continue }
        var route = copy needed[here] else continue
        if names[next] != region { route.push(next) }
        if needed[next] is some(known) and known.size <= route.size { continue }
        (needed[next], has_improved) = (route, true)
      }
    }
  }

  needed[to] else panic("the region was connected before the moves")
}
