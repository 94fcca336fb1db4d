import ../helpers/small_maps { in_a_row, named, towns_called }

const towns = towns_called(["São José", "Poço, Fundo", "Aldeia"])
const row = in_a_row(3)

fn problem_with(text: Str) -> Text {
  _ = read_draft(towns, row, text) catch problem { return problem.message }
  "none"
}

fn expect_back(west: Str, east: Str) {
  draft = Draft(row, [name_from(west), name_from(east), name_from(east)]) catch _ { return }
  expect read_draft(towns, row, write_draft(towns, draft)) == draft
}

test "a draft comes back from its file, whatever its names" (west: Text, east: Text) {
  expect_back(west, east)
}

test "so does one whose names are made of what CSV and spreadsheets treat specially" {
  signs = [
    "",
    "'",
    "=",
    "+",
    "-",
    "@",
    ",",
    ";",
    "|",
    "\"",
    "\t",
    "\n",
    "\r",
    " ",
    "0",
    "a",
    "\u{feff}",
  ]
  for a in signs {
    for b in signs {
      for c in signs { expect_back("{a}{b}{c}", "x{a}{b}{c}x") }
    }
  }
}

test "a name can't run as a formula" {
  expect write_draft(towns, Draft(row, named(["=1+1", "B", "B"]))).contains("'=1+1")
}

test "a spreadsheet's semicolons, order of columns and rows, capitals and blank rows are all fine" {
  draft = read_draft(towns, row, """
    Region;Town
    Leste, Sul ;ALDEIA
    Oeste; sao jose
    ;
    Leste, Sul;Poço, Fundo
    """)
  expect draft.names == ["Oeste", "Leste, Sul", "Leste, Sul"]
}

test "a bad file is refused, naming the culprit" {
  two = "town,region\nSão José,A\n\"Poço, Fundo\",B\n"
  expect problem_with(two + "Aldeia,B") == "none"
  expect problem_with(two) == "There's no row for Aldeia."
  expect problem_with(two + "Lisboa,B") == "Line 4: “Lisboa” isn't a town of this state."
  expect problem_with(two + "sao jose,A") == "Line 4: São José is listed twice."
  expect problem_with(two + "Aldeia,A") == "The region “A” is in pieces."
  expect problem_with(two + "Aldeia,b") == "The names “B” and “b” differ only in their capitals."
  expect problem_with(two + "Aldeia, ")
    == "Line 4: the region of Aldeia has a bad name. A region's name can't be empty."
  expect problem_with(two + "Aldeia,{"a".repeat(41)}")
    .contains("Aldeia has a bad name. The name “aaa")
  expect problem_with(two + "Aldeia").starts_with("Line 4 isn't valid CSV: ")
  for text in ["", "town\n", "town,region,beds\n"] {
    expect problem_with(text) == "The first line has to name just these columns: town, region."
  }
}

test "no text makes the reader panic" (text: Text) {
  _ = problem_with(text)
  _ = problem_with("town,region\n{text}")
}
