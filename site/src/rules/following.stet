// "Follow the patients": each town of a draft goes to the region that treats the most of its
// residents.
import ./draft { Draft, Name }
import ./favorites { alphabetical, favorites }
import ./holding_back { moved_toward }
import ./study { Study }
import ./town { Town }

pub data Move { key town: Size, from: Name, to: Name }

// `moves` are in the towns' alphabetical order. `held_back` counts the towns that stayed only to
// keep every region connected.
pub data Followed { draft: Draft, moves: List<Move>, held_back: Size }

pub fn follow_patients(draft: Draft, towns: [Town], study: Study) -> Followed {
  wanted = favorites(draft, study.counts)
  after = moved_toward(draft, wanted)
  var moves = List<Move>(), held_back: Size = 0
  for town, to in after.names {
    if to != draft.names[town] { moves.push(Move { town, from: draft.names[town], to }) }
    if to != wanted[town] { held_back += 1 }
  }

  moves.sort_by(move => alphabetical(towns[move.town].name))
  Followed { draft: after, moves, held_back }
}
