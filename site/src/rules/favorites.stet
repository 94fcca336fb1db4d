// Which region of a draft treats the most of each town's residents.
import ./counts { Count }
import ./draft { Draft, Name }
import ./name_order { alphabetical }

// The admissions of a town's residents in all the hospitals of one region.
pub spec fn treated_in(counts: [Count], names: [Name], home: Int, region: Name) -> Int {
  counts.sum(count => if count.home == home and names.get(count.hospital) == region {
    count.admissions
  } else {
    0
  })
}

// Whether no region treats more of a town's residents than this one, or wins a tie with it.
pub spec fn is_favorite(counts: [Count], names: [Name], home: Int, region: Name) -> Bool {
  most = treated_in(counts, names, home, region)
  names.has(region) and every other in names {
    treated = treated_in(counts, names, home, other)
    treated <= most
      and if treated == most and names.get(home) != region {
        names.get(home) != other and not (alphabetical(other) < alphabetical(region))
      }
  }
}

// Returns the name of each town's favorite region. Its own wins a tie, and else the first name
// does.
pub fn favorites(draft: Draft, counts: [Count]) -> List<Name> {
  claim result.size == draft.names.size
  claim every town, region in result { is_favorite(counts, draft.names, town, region) }

  treated = treated_by_region(draft, counts)
  places = draft.names.map(name => alphabetical(name))
  List.filled_by(
    draft.names.size,
    town => copy draft.names[favorite_of(town, treated[town], places, draft.partition.region_of)],
  )
}

// Returns each town's admissions in each region, at the region's number.
fn treated_by_region(draft: Draft, counts: [Count]) -> List<List<Int>> {
  spec size = draft.names.size
  claim result.size == size and every row in result { row.size == size }
  claim every home in 0..size {
    every town in 0..size {
      result[home][draft.partition.region_of[town]]
        == treated_in(counts, draft.names, home, draft.names[town])
    }
  }

  region_of = draft.partition.region_of
  var treated = List.filled(region_of.size, List.filled(region_of.size, 0))
  for at, count in counts {
    invariant treated.size == size and every row in treated { row.size == size }
    invariant every home in 0..size {
      every town in 0..size {
        treated[home][region_of[town]]
          == treated_in(counts[..at], draft.names, home, draft.names[town])
      }
    }

    treated[count.home][region_of[count.hospital]] += count.admissions
  }

  treated
}

fn favorite_of(town: Size, treated: [Int], places: [(Text, Text)], region_of: [Size]) -> Size {
  require every region in region_of { region < treated.size and region < places.size }
  spec own = region_of[town]
  claim region_of.has(result)
  claim every region in region_of {
    treated[region] <= treated[result]
      and if treated[region] == treated[result] and result != own {
        region != own and not (places[region] < places[result])
      }
  }

  var best = region_of[town]
  for region in region_of {
    lead = treated[region] - treated[best]
    if lead > 0 or (lead == 0 and best != region_of[town] and places[region] < places[best]) {
      best = region
    }
  }

  best
}
