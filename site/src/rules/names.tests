// The rule for a region's name, whether it's typed, in a file or in a link. However it's spaced,
// and whatever is hidden in it, it's the name that a reader sees. What the page says of a name is
// tested in ../names.tests.
import json
import ../helpers/links { signed }
import ../helpers/small_maps { in_a_row, named, towns_called }
import ./draft { Draft, name_from }
import ./draft_file { read_draft }
import ./draft_link { read_link }
import ./editing { edited }

const towns = towns_called(["West", "East"])
const pair = in_a_row(2)

test "names have to differ by more than their capitals, and an accent is enough" {
  expect Draft(in_a_row(4), named(["Sertão", "SERTÃO", "B", "B"])) fails :look_alike(
    "Sertão",
    "SERTÃO",
  )
  expect Draft(in_a_row(4), named(["Sertão", "Sertao", "B", "B"])).partition.regions().size == 3
}

test "a name is tidied, and has 1 to 40 characters" {
  expect name_from(" \u{a0}São  João\t") == "São João" and name_from("x") == "x"
  expect name_from(each("", " \u{a0}")) fails :empty_name
  expect name_from(" {"ã".repeat(40)} ") == "ã".repeat(40)
  expect name_from("a\u{303}".repeat(40)) == "ã".repeat(40)
  expect name_from("a".repeat(41)) fails :long_name(_)
}

test "a name that's been accepted is accepted again as it is" (typed: Text) {
  name = name_from(typed) catch _ { return }
  expect name_from(name) == name
}

test "so is one with any of the first 70,000 characters in it" {
  set_time_limit(2m)
  for code in 0..70_000 {
    letter = Char.of(code) else continue
    name = name_from("{letter}a{letter} {letter}\u{303}{letter}")
    expect name_from(name) == name
  }
}

test "a link's names are tidied like any others" {
  link = signed(`{"names":["A"," B"],"regions":[0,1,1]}`)
  expect read_link(3, in_a_row(3), link)?.names == ["A", "B", "B"]
}

table Gap     | text: Str {
  space       | " "
  tab         | "\t"
  line_break  | "\n"
  next_line   | "\u{85}"
  no_break    | "\u{a0}"
  en_quad     | "\u{2000}"
  narrow      | "\u{202f}"
  ideographic | "\u{3000}"
  no_dots     | "\u{2800}"
}

table Hidden    | text: Str {
  control       | "\u{1}"
  delete        | "\u{7f}"
  soft_hyphen   | "\u{ad}"
  zero_width    | "\u{200b}"
  joiner        | "\u{200d}"
  right_to_left | "\u{202e}"
  filler        | "\u{3164}"
  variation     | "\u{fe0f}"
  order_mark    | "\u{feff}"
  annotation    | "\u{fff9}"
  lost_picture  | "\u{fffc}"
  tag           | "\u{e0041}"
}

// The letters of "São Zé", with the accents apart.
const letters: List<Text> = ["S", "a", "\u{303}", "o", " ", "Z", "e", "\u{301}"]

type Place = Size where it <= 8

// Spells "São Zé" with `between` for its space, `ends` round it, and `hidden` anywhere.
fn spelled(between: (Gap, List<Gap>), ends: [Gap], hidden: [(Place, Hidden)]) -> Text {
  (first, more) = between
  around = ends.map(gap => Text(gap.text)).join("")
  var text = copy around
  for at, letter in letters + [around] {
    for (place, it) in hidden {
      if place == at { text.add(it.text) }
    }

    text.add(if at == 4 { ([first] + more).map(gap => Text(gap.text)).join("") } else { letter })
  }

  text
}

// The draft that two towns get with these names, from typing, from a file and from a link.
fn each_way(west: Str, east: Str) -> List<Draft?> {
  start = Draft(pair, named(["A", "B"]))
  typed: Draft? = edited(edited(start, towns, :rename(0, west)), towns, :rename(1, east)) catch _ {
    none
  }

  filed: Draft? = read_draft(towns, pair, "town,region\nWest,\"{west}\"\nEast,\"{east}\"") catch _ {
    none
  }

  names: List<Text> = [west, east]
  [typed, filed, read_link(2, pair, signed(`{"regions":[0,1],"names":` + json.encode(names) + "}"))]
}

test "a name that's typed, filed or linked is the one that shows, and can't pass for another" (
  between: (Gap, List<Gap>),
  ends: List<Gap>,
  hidden: List<(Place, Hidden)>,
) {
  name = spelled(between, ends, hidden)
  (apart, together) =
    (Draft(pair, named(["Sul", "São Zé"])), Draft(pair, named(["São Zé", "São Zé"])))
  expect each_way("Sul", name) == [apart, apart, apart]
  expect each_way("São Zé", name) == [none, together, together]
  expect each_way("SÃO ZÉ", name) == [none, none, none]
}

test "a name that shows nothing is refused, whichever way it comes" (pieces: List<(Hidden, Gap?)>) {
  name = pieces.map(((hidden, gap)) => "{hidden.text}{gap?.text else ""}").join("")
  expect each_way("Sul", name) == [none, none, none]
}

test "letters of different alphabets differ, and so do words that are run together" {
  expect each_way("Sul Novo", each("Sul N\u{43e}vo", "SulNovo"))
    .all(it => it?.partition.regions().size == 2)
}
