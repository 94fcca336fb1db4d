// How a draft's towns make regions. The rule for their names is tested in names.tests.
import ../helpers/small_maps { in_a_row, named }

const row = in_a_row(4)

test "towns with the same name are one region" {
  draft = Draft(row, named(["West", "West", "West", "East"]))
  expect draft.partition.regions().map(id => draft.partition.towns_in(id)) == [[0, 1, 2], [3]]
}

test "every region that's in pieces is named" {
  expect Draft(row, named(["A", "B", "B", "A"])) fails :in_pieces(["A"])
  expect Draft(row, named(["A", "B", "A", "B"])) fails :in_pieces(["A", "B"])
}
