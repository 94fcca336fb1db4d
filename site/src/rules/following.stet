// "Follow the patients": each town of a draft goes to the region that treats the most of its
// residents.
import ./draft { Draft, Name }
import ./favorites { favorites, is_favorite, treated_in }
import ./holding_back { is_stuck, move_until_stuck }
import ./name_order { alphabetical }
import ./partition { are_joined_up }
import ./study { Study }
import ./town { Town }

pub data Move { key town: Size, from: Name, to: Name }

// `moves` are in the towns' alphabetical order. `held_back` counts the towns that stayed only to
// keep every region connected.
pub data Followed { draft: Draft, moves: List<Move>, held_back: Size }

pub fn follow_patients(draft: Draft, towns: [Town], study: Study) -> Followed {
  spec counts = study.counts
  spec before = draft.names
  spec names = result.draft.names
  claim result.draft.partition.borders == draft.partition.borders and names.size == before.size

  // A town moves only to the region that treated the most of its residents.
  claim every town, name in names {
    name == before[town] or is_favorite(counts, before, town, name)
  }

  // No town is sent where it's treated no more than it was at home.
  claim every town, name in names {
    name == before[town]
      or treated_in(counts, before, town, name) > treated_in(counts, before, town, before[town])
  }

  // The list has just the towns that changed region, once each.
  claim every move in result.moves {
    before.get(move.town) == move.from and names.get(move.town) == move.to and move.from != move.to
  }

  claim every town, name in names {
    name == before[town] or result.moves.any(move => move.town == town)
  }

  claim result.moves.all_distinct(move => move.town)

  // Every town that's left out of its favorite region is counted, and all move if they can.
  claim if favorites(draft, counts) returns wanted {
    result.held_back == range_list(0, names.size).count(town => names[town] != wanted[town])
      and if are_joined_up(draft.partition.borders, wanted) { names == wanted }
  }

  // No one or two of those could move and leave every region connected.
  claim if favorites(draft, counts) returns wanted { is_stuck(result.draft, wanted) }

  wanted = favorites(draft, study.counts)
  after = move_until_stuck(draft, wanted)
  var moves = List<Move>(), held_back: Size = 0
  for town, to in after.names {
    invariant every move in moves { move.town < town }
    invariant moves.all_distinct(move => move.town)
    invariant every earlier in 0..town {
      after.names[earlier] == before[earlier] or moves.any(move => move.town == earlier)
    }

    if to != draft.names[town] { moves.push(Move { town, from: draft.names[town], to }) }
    if to != wanted[town] { held_back += 1 }
  }

  moves.sort_by(move => alphabetical(towns[move.town].name))
  Followed { draft: after, moves, held_back }
}
