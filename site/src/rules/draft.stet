// A map that a planner holds still. It's only a region's name for each town, so no counts, care or
// target can change it.
import unicode
import ./partition { Border, Partition, are_joined_up, pieces_of, pieces_show_if_joined_up }
import ./town { Town, listed }

pub const longest_name = 40

pub type Name = Text where 1 <= it.char_count() <= longest_name and tidied(it) == it

pub type Refusal =
  | empty_name
  | long_name(Text)
  | name_taken(Text)
  | look_alike(Name, Name)
  | in_pieces(regions: List<Name>)
  | cuts_off(towns: List<Size>)
  | not_next_door

pub fn Refusal.message(self, towns: [Town]) -> Text {
  match self {
    :empty_name => "A region's name can't be empty."
    :long_name(name) => "The name “{name.first_bytes(60)}” has {name.char_count()} characters, and the most is {longest_name}."
    :name_taken(name) => "There's already a region called “{name}”."
    :look_alike(a, b) => "The names “{a}” and “{b}” differ only in their capitals."
    :in_pieces([name]) => "The region “{name}” is in pieces."
    :in_pieces(names) => "These regions are in pieces: {names.map(it => "“{it}”").join(", ")}."
    :cuts_off(numbers) => "{listed(numbers, towns)} would be cut off from the rest of the region."
    :not_next_door => "It doesn't border that region."
  }
}

// Every name comes through here, whether it's typed, in a file or in a link.
pub fn name_from(typed: Str) -> Name fails Refusal {
  claim succeeds == (1 <= tidied(typed).char_count() <= 40)
  claim if succeeds { result == tidied(typed) }
  claim if Name.of(typed) is some(name) { succeeds and result == name }

  name = tidied(typed)
  if name.char_count() == 0 { fail Refusal.empty_name }
  if name.char_count() > longest_name { fail Refusal.long_name(name) }
  name
}

// Returns what a reader sees of a name: its words, with one ordinary space between them. An
// accented letter becomes one character, however it was typed.
fn tidied(typed: Str) -> Text {
  var shown = ""
  for letter in typed.chars {
    // A Braille cell with no dots isn't white space to Unicode, but looks just like it.
    if letter.is_space() or letter == '\u{2800}' {
      shown.push(' ')
    } else if not shows_nothing(letter) {
      shown.push_char(letter)
    }
  }

  unicode.nfc(shown).words().list().join(" ")
}

// The range has the marks that a word processor leaves for a note or a picture.
fn shows_nothing(letter: Char) -> Bool {
  unicode.is_default_ignorable(letter)
    or unicode.category(letter) == :control
    or letter is '\u{fff9}'..='\u{fffc}'
}

// `names` has the name of each town's region.
pub type Draft { pub readonly partition: Partition, pub readonly names: List<Name> }
  claim @names.size == @partition.region_of.size and look_alike(@names) is none
  // A region has one name, and no other region has it.
  claim every a, name in @names {
    every b, other in @names {
      (name == other) == (@partition.region_of[a] == @partition.region_of[b])
    }
  }

// Every draft is made here, whether it's started, edited or opened.
pub fn Draft.new(borders: [Border], names: [Name]) -> Draft fails Refusal {
  require every border in borders { border.a < names.size and border.b < names.size }
  claim if succeeds {
    result.names == names and result.partition.borders == borders
  }

  claim succeeds == (look_alike(names) is none and are_joined_up(borders, names))
  claim if fails :in_pieces(_) { not are_joined_up(borders, names) }

  if look_alike(names) is some((a, b)) { fail Refusal.look_alike(a, b) }
  partition = pieces_of(borders, names)
  proof pieces_show_if_joined_up(partition, names)
  var broken = List<Name>()
  for town, name in names {
    first = names.find(name) else panic("a town has its own name")
    if partition.region_of[first] != partition.region_of[town] { broken.push_unique(name) }
  }

  if not broken.is_empty() { fail Refusal.in_pieces(broken) }
  prove every a, name in names {
    every b, other in names {
      name != other or partition.region_of[a] == partition.region_of[b]
    }
  }

  Draft { partition, names }
}

// Returns two names that differ only in their capitals. Names are tidy, so none differ only in
// their spacing or in characters that show nothing.
fn look_alike(names: [Name]) -> (Name, Name)? {
  claim if result is none {
    every a in names {
      every b in names { a == b or unicode.name_key(a) != unicode.name_key(b) }
    }
  }

  var spellings = Map<Text, Name>()
  for at, name in names {
    invariant every earlier in names[..at] { spellings.get(unicode.name_key(earlier)) == earlier }

    first = spellings.get_or_insert(unicode.name_key(name), name)
    if first != name { return (first, name) }
  }

  none
}

// So whatever keeps a draft's names, as its link and its file do, keeps all of it.
pub proof fn names_are_enough(draft: Draft) {
  claim are_joined_up(draft.partition.borders, draft.names)
}
