// A map that a planner holds still. It's only a region's name for each town, so no counts, care or
// target can change it.
import unicode
import ./partition { Border, Partition, are_joined_up, pieces_of }

pub const longest_name = 40

pub type Name = Text where 1 <= it.char_count() <= longest_name and unicode.trim(it) == it

pub type Refusal =
  | empty_name
  | long_name(Text)
  | name_taken(Text)
  | in_pieces(regions: List<Name>)
  | cuts_off(towns: List<Size>)
  | not_next_door

// An accented letter counts as one character, however it was typed.
pub fn name_from(typed: Str) -> Name fails Refusal {
  claim succeeds == (1 <= unicode.trim(unicode.nfc(typed)).char_count() <= 40)
  claim if succeeds { result == unicode.trim(unicode.nfc(typed)) }

  composed = unicode.nfc(typed)
  name = unicode.trim(composed)
  if name.char_count() == 0 { fail Refusal.empty_name }
  if name.char_count() > longest_name { fail Refusal.long_name(name) }
  Text(name)
}

// `names` has the name of each town's region.
pub type Draft { pub readonly partition: Partition, pub readonly names: List<Name> }
  claim @names.size == @partition.region_of.size
  // A region has one name, and no other region has it.
  claim every a, name in @names {
    every b, other in @names {
      (name == other) == (@partition.region_of[a] == @partition.region_of[b])
    }
  }

// Every draft is made here, whether it's started, edited or opened.
pub fn Draft.new(borders: [Border], names: [Name]) -> Draft fails Refusal {
  require every border in borders { border.a < names.size and border.b < names.size }
  claim if succeeds {
    result.names == names and result.partition.borders == borders
  }

  claim succeeds == (look_alike(names) is none and are_joined_up(borders, names))

  if look_alike(names) is some(name) { fail Refusal.name_taken(name) }
  partition = pieces_of(borders, names)
  var broken = List<Name>()
  for town, name in names {
    first = names.find(name) else panic("a town has its own name")
    if partition.region_of[first] != partition.region_of[town] { broken.push_unique(name) }
  }

  if not broken.is_empty() { fail Refusal.in_pieces(broken) }
  Draft { partition, names }
}

// Returns a name that differs from an earlier one only in its capitals.
fn look_alike(names: [Name]) -> Name? {
  var spellings = Map<Text, Name>()
  for name in names {
    if spellings.get_or_insert(unicode.name_key(name), name) != name { return name }
  }

  none
}
