// Which region of a draft treats the most of each town's residents.
import text_search
import unicode
import ./counts { Count }
import ./draft { Draft, Name }

// Returns the name of each town's favorite region. Its own wins a tie, and else the first name
// does.
pub fn favorites(draft: Draft, counts: [Count]) -> List<Name> {
  region_of = draft.partition.region_of
  var treated = List.filled(region_of.size, List.filled(region_of.size, 0))
  for count in counts {
    treated[count.home][region_of[count.hospital]] += count.admissions
  }

  places = draft.names.map(name => alphabetical(name))
  List.filled_by(region_of.size, town => {
    var best = region_of[town]
    for region in region_of {
      lead = treated[town][region] - treated[town][best]
      if lead > 0 or (lead == 0 and best != region_of[town] and places[region] < places[best]) {
        best = region
      }
    }

    copy draft.names[best]
  })
}

// A key to sort names by. Accents count only between names that are otherwise the same.
pub fn alphabetical(name: Str) -> (Text, Text) { (text_search.fold(name), unicode.lower(name)) }
