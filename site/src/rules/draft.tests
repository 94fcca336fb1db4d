import ../helpers/small_maps { in_a_row, named }

const row = in_a_row(4)

test "towns with the same name are one region" {
  draft = Draft(row, named(["West", "West", "West", "East"]))
  expect draft.partition.regions().map(id => draft.partition.towns_in(id)) == [[0, 1, 2], [3]]
}

test "every region that's in pieces is named" {
  expect Draft(row, named(["A", "B", "B", "A"])) fails :in_pieces(["A"])
  expect Draft(row, named(["A", "B", "A", "B"])) fails :in_pieces(["A", "B"])
}

test "names have to differ by more than their capitals, and an accent is enough" {
  expect Draft(row, named(["Sertão", "SERTÃO", "B", "B"])) fails :look_alike("Sertão", "SERTÃO")
  expect Draft(row, named(["Sertão", "Sertao", "B", "B"])).partition.regions().size == 3
}

test "a name is tidied, and has 1 to 40 characters" {
  expect name_from(" \u{a0}São  João\t") == "São João" and name_from("x") == "x"
  expect name_from(each("", " \u{a0}")) fails :empty_name
  expect name_from(" {"ã".repeat(40)} ") == "ã".repeat(40)
  expect name_from("a\u{303}".repeat(40)) == "ã".repeat(40)
  expect name_from("a".repeat(41)) fails :long_name(_)
}

test "a name that's been accepted is accepted again as it is" (typed: Text) {
  name = name_from(typed) catch _ { return }
  expect name_from(name) == name
}

test "so is one with any of the first 70,000 characters in it" {
  set_time_limit(2m)
  for code in 0..70_000 {
    letter = Char.of(code) else continue
    name = name_from("{letter}a{letter} {letter}\u{303}{letter}")
    expect name_from(name) == name
  }
}
