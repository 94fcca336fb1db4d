import ./draft { name_from }

// 0 1 2  3
// 4 5 6  7
// 8 9 10 11
const grid: List<Border> = List
  .filled_by(12, a => Size(a))
  .flat_map(
    a => [Border { a, b: a + 1 }].filter(_ => a % 4 < 3)
      + [Border { a, b: a + 4 }].filter(_ => a < 8)
  )

// Each town's region is a letter, with a space between the grid's rows.
fn named(rows: Str) -> List<Name> {
  letters = rows.replace(" ", "")
  List.filled_by(12, town => name_from(letters[town..town + 1]))
}

fn after(before: Str, wanted: Str) -> Text {
  move_until_stuck(Draft(grid, named(before)), named(wanted)).names
    .chunks(4)
    .map(row => row.join(""))
    .join(" ")
}

test "towns all move if that leaves every region connected, even where none could alone" {
  expect after("AAAA BBBB CCCC", "BBBB AAAA CCCC") == "BBBB AAAA CCCC"
  expect after("AAAA AAAA BBBC", "CAAA AAAA BBBB") == "CAAA AAAA BBBB"
}

test "a town stays if it couldn't reach its new region, and the others move" {
  expect after("AAAB AAAB AAAB", "BAAB AABB AAAB") == "AAAB AABB AAAB"
}

test "a town stays if its leaving would cut another off" {
  expect after("AAAA BBBB BBBB", "ABAB BBBB BBBB") == "AAAB BBBB BBBB"
}

test "just the shortest way to a town that would be cut off is held back" {
  expect after("AAAB AAAB AAAB", "ABAB BBBB BBBB") == "AAAB BBBB BBBB"
}

test "towns that can move only together do, though another is held back" {
  expect after("ABCC ABCC ABCC", "BACC BACC BACB") == "BACC BACC BACC"
}

test "two that the first guess holds back still move, if they can only together" {
  expect after("AABB AABB CCDD", "BBCB CABB CCDD") == "BBBB CABB CCDD"
}

test "a town may reach its new region through one that's held back" {
  expect after("AAAA BCBB BBBB", "ACAA BABB BBBB") == "AAAA BABB BBBB"
}

test "a region that all of its towns leave goes on with its largest group of newcomers" {
  expect after("AAAA ABAA AAAA", "BAAB AAAB AAAA") == "AAAB AAAB AAAA"
}

fn is_connected(names: [Name]) -> Bool {
  for start, name in names {
    var reached: List<Size> = [start]
    for _ in names {
      for Border { a, b } in grid {
        if names[a] != names[b] { continue }
        if reached.has(a) { reached.push_unique(b) }
        if reached.has(b) { reached.push_unique(a) }
      }
    }

    if reached.size != names.count(other => other == name) { return false }
  }

  true
}

type Place = Size where it < 12

test "whatever is wanted, regions stay connected, and no one or two held-back towns could move" (
  wishes: List<(Place, Place)>,
) {
  before = named(each("AABB AABB CCDD", "AAAA BBBA CCCA", "ABBC AABC DAAC"))
  var wanted = copy before
  for (town, to) in wishes { wanted[town] = before[to] }
  draft = Draft(grid, before)
  names = move_until_stuck(draft, wanted).names
  expect is_connected(names) and (names == wanted) == is_connected(wanted)
  for town, name in names {
    if name == wanted[town] { continue }
    expect name == before[town]
    for partner in 0..=town {
      var moved = copy names
      (moved[town], moved[partner]) = (copy wanted[town], copy wanted[partner])
      expect not is_connected(moved)
    }
  }

  waiting = List.filled_by(12, town => Size(town)).filter(town => before[town] != wanted[town])
  expect is_connected(names_if_moved(draft, wanted, guess_group(draft, wanted, waiting)))
}
