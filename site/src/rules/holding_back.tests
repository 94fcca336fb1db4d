import ../helpers/flood_fill { are_connected }
import ../helpers/small_maps { lettered }

// 0 1 2  3
// 4 5 6  7
// 8 9 10 11
const grid: List<Border> = town_numbers(12).flat_map(
  a => [Border { a, b: a + 1 }].filter(_ => a % 4 < 3) + [Border { a, b: a + 4 }].filter(_ => a < 8)
)

fn after(before: Str, wanted: Str) -> Text {
  move_until_stuck(Draft(grid, lettered(before)), lettered(wanted)).names
    .chunks(4)
    .map(row => row.join(""))
    .join(" ")
}

test "towns all move if that leaves every region connected, even where none could alone" {
  expect after("AAAA BBBB CCCC", "BBBB AAAA CCCC") == "BBBB AAAA CCCC"
  expect after("AAAA AAAA BBBC", "CAAA AAAA BBBB") == "CAAA AAAA BBBB"
}

test "a town stays if it couldn't reach its new region, and the others move" {
  expect after("AAAB AAAB AAAB", "BAAB AABB AAAB") == "AAAB AABB AAAB"
}

test "a town stays if its leaving would cut another off" {
  expect after("AAAA BBBB BBBB", "ABAB BBBB BBBB") == "AAAB BBBB BBBB"
}

test "just the shortest way to a town that would be cut off is held back" {
  expect after("AAAB AAAB AAAB", "ABAB BBBB BBBB") == "AAAB BBBB BBBB"
}

test "towns that can move only together do, though another is held back" {
  expect after("ABCC ABCC ABCC", "BACC BACC BACB") == "BACC BACC BACC"
}

test "two that the first guess holds back still move, if they can only together" {
  expect after("AABB AABB CCDD", "BBCB CABB CCDD") == "BBBB CABB CCDD"
}

test "a town may reach its new region through one that's held back" {
  expect after("AAAA BCBB BBBB", "ACAA BABB BBBB") == "AAAA BABB BBBB"
}

test "a region that all of its towns leave goes on with its largest group of newcomers" {
  expect after("AAAA ABAA AAAA", "BAAB AAAB AAAA") == "AAAB AAAB AAAA"
}

type Place = Size where it < 12

test "whatever is wanted, regions stay connected, and no one or two held-back towns could move" (
  wishes: List<(Place, Place)>,
) {
  before = lettered(each("AABB AABB CCDD", "AAAA BBBA CCCA", "ABBC AABC DAAC"))
  var wanted = copy before
  for (town, to) in wishes { wanted[town] = before[to] }
  draft = Draft(grid, before)
  names = move_until_stuck(draft, wanted).names
  expect are_connected(grid, names) and (names == wanted) == are_connected(grid, wanted)
  for town, name in names {
    if name == wanted[town] { continue }
    expect name == before[town]
    for partner in 0..=town {
      var moved = copy names
      (moved[town], moved[partner]) = (copy wanted[town], copy wanted[partner])
      expect not are_connected(grid, moved)
    }
  }

  waiting = town_numbers(12).filter(town => before[town] != wanted[town])
  expect are_connected(grid, names_if_moved(draft, wanted, guess_group(draft, wanted, waiting)))
}
