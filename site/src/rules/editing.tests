import ../helpers/flood_fill { are_connected }
import ../helpers/small_maps { lettered }
import ./partition { Border }

// 0 1 2
// 3 4 5
const grid: List<Border> =
  [(0, 1), (1, 2), (3, 4), (4, 5), (0, 3), (1, 4), (2, 5)].map(((a, b)) => Border { a, b })

fn places(populations: [Int]) -> List<Town> {
  populations.map(population => Town { name: "", x: 0, y: 0, population })
}

const towns = places([10, 10, 10, 10, 10, 10])

fn drawn(letters: Str) -> Draft { Draft(grid, lettered(letters)) }

fn after(letters: Str, change: Edit) -> Text {
  edited(drawn(letters), towns, change).names.join("")
}

test "a town moves only to a region that it borders" {
  expect after("AABAAB", :move(1, 5)) == "ABBAAB"
  expect after("AABAAB", :move(0, 2)) fails :not_next_door
  expect after("AABAAB", :move(0, 1)) fails :not_next_door
}

test "a region is gone when its last town leaves, and its name is free" {
  expect after("AABAAC", :move(2, 5)) == "AACAAC"
  expect after("AABAAC", :split(2, "b")) == "AAbAAC"
}

test "a region joins only one that it borders, whose name stays" {
  expect after("ABCABC", :join(0, 4)) == "BBCBBC"
  expect after("ABCABC", :join(0, 2)) fails :not_next_door
}

test "a new name is trimmed, and can't be another region's" {
  expect after("AABAAB", :split(0, " N ")) == "NABAAB"
  expect after("AABAAB", :rename(0, " a")) == "aaBaaB"
  for name in ["B", " B "] {
    expect after("AABAAB", :split(1, name)) fails :name_taken(_)
    expect after("AABAAB", :rename(1, name)) fails :name_taken(_)
  }

  expect after("AABAAB", :rename(1, "b")) fails :look_alike("b", "B")
  expect after("AABAAB", :split(1, "b")) fails :look_alike("b", "B")
  expect after("AABAAB", :split(1, "A")) fails :name_taken("A")
}

test "the towns that are cut off are those outside the most populous piece, and not the largest" {
  draft = drawn("AAAABB")
  expect cut_off(draft, places([1, 99, 3, 1, 99, 99]), 1) == [0, 3]
  expect cut_off(draft, places([2, 99, 3, 2, 99, 99]), 1) == [2]
  expect cut_off(draft, places([2, 99, 4, 2, 99, 99]), 1) == [2]
  expect cut_off(drawn("AAABAC"), places([1, 1, 1, 1, 5, 1]), 1) == [0, 2]
  expect after("AAAABB", :move(1, 4)) fails :cuts_off([2])
  expect after("AAAABB", :split(1, "N")) fails :cuts_off([2])
}

type Place = Size where it < 6
type Kind = move | split | join | rename
type Letter = a | b | c | d

// The rules for an edit as README.md gives them, on a list of letters. It returns none for a
// refusal.
fn modeled(before: [Text], kind: Kind, town: Size, to: Size, typed: Str) -> List<Text>? {
  moves = List.filled_by(6, it => if kind is :move | :split {
    it == town
  } else {
    before[it] == before[town]
  })

  name = if kind is :move | :join { before[to] } else { Text(typed) }
  is_in_use = List.filled_by(6, it => not moves[it] and before[it] == name).has(true)
  if kind is :split | :rename and is_in_use { return none }
  if kind is :move | :join and name == before[town] { return none }
  letters = List.filled_by(6, it => if moves[it] { copy name } else { copy before[it] })
  if are_connected(grid, letters) { letters } else { none }
}

test "any run of edits is taken or refused just as a plain model has it" (
  steps: List<(Kind, Place, Place, Letter)>,
) {
  var draft = drawn("aaaabb")
  for (kind, town, to, letter) in steps {
    change: Edit = match kind {
      :move => :move(town, to)
      :split => :split(town, letter.name)
      :join => :join(town, to)
      :rename => :rename(town, letter.name)
    }

    expected = modeled(draft.names.map(name => Text(name)), kind, town, to, letter.name)
    draft = edited(draft, towns, change) catch refusal {
      expect expected is none and refusal is not :in_pieces(_)
      continue
    }

    expect draft.names.map(name => Text(name)) == expected
  }
}
