import ../helpers/small_maps { in_a_row }

const row = in_a_row(4)

test "every town starts alone" { expect Partition(4, row).regions() == [0, 1, 2, 3] }

test "joining two towns merges their whole regions" {
  var partition = Partition(4, row)
  partition.join(0, 1)
  partition.join(3, 2)
  expect partition.region_of == [1, 1, 2, 2] and partition.regions() == [1, 2]
  expect partition.towns_in(2) == [2, 3]
  partition.join(2, 1)
  expect partition.towns_in(1) == [0, 1, 2, 3] and partition.towns_in(2) == []
}

test "towns touch in both directions, and only across a border" {
  partition = Partition(4, row)
  expect partition.touch(1, 2) and partition.touch(2, 1) and not partition.touch(0, 2)
}

test "towns with the same label are one piece only if they reach each other" {
  pieces = pieces_of(row, ["a", "a", "b", "a"])
  expect pieces.regions().map(id => pieces.towns_in(id)) == [[0, 1], [2], [3]]
}
