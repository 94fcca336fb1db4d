const towns: List<Town> = [
  Town { name: "São José", x: 0, y: 0, population: 1, offers: Specialty.all },
  Town { name: "Poço, Fundo", x: 9, y: 0, population: 1 },
]

const header = "year,home,hospital,specialty,urgency,admissions\n"

fn problem_with(text: Str) -> Text {
  _ = read_counts(towns, text) catch problem { return problem.message }
  "none"
}

test "what's written reads back" (rows: List<(Bool, Specialty, Urgency, u16)>) {
  if rows.is_empty() { return }
  counts = rows.map(((is_local, specialty, urgency, number)) => Count {
    home: if is_local { 0 } else { 1 },
    hospital: 0,
    specialty,
    urgency,
    admissions: Size(number) + 1,
  })

  expect read_counts(towns, write_counts(towns, 2025, counts)).get(2025) == counts
}

test "a spreadsheet's semicolons, order of columns, capitals and blank rows are all fine" {
  years = read_counts(towns, """
    Home;Hospital;Year;Specialty;Urgency;Admissions
    POCO, FUNDO; sao jose ;2020;General medicine;Urgent;12
    São José;Poço, Fundo;2021;oncology;urgent;0
    ;;;;;
    """)
  expect years.get(2020)
    == [Count { home: 1, hospital: 0, specialty: :general, urgency: :urgent, admissions: 12 }]
  expect years.get(2021) == []
}

test "a bad row is refused, with its line and what's wrong" {
  good = header + "2020,São José,São José,general,urgent,1\n"
  expect problem_with(good + "2020,Lisboa,São José,general,urgent,1")
    == "Line 3: the home “Lisboa” should be a town of this state."
  expect problem_with(good + `2020,São José,"Poço, Fundo",oncology,urgent,1`)
    == "Line 3: the hospital “Poço, Fundo” should be a town whose hospital offers oncology."
  expect problem_with(good + "2020,São José,São José,general,soon,1")
    == "Line 3: the urgency “soon” should be elective, urgent or emergency."
  expect problem_with(good + "2020,São José").starts_with("Line 3 isn't valid CSV: ")
  for number in ["-1", "1.200", "", "10000001", "99999999999999999999"] {
    expect problem_with(good + "2020,São José,São José,general,urgent,{number}")
      == "Line 3: the admissions “{number}” should be a whole number from 0 to 10000000."
  }
}

test "a file with no counts, or with columns about people, is refused" {
  expect problem_with(header) == "The file has no counts."
  for text in ["", "patient," + header, "year,home\n"] {
    expect problem_with(text).starts_with("The first line has to name just these columns")
  }
}

test "no text makes the reader panic" (text: Text) {
  _ = problem_with(text)
  _ = problem_with(header + text)
}

test "a no-break space round a cell is ignored, like any other space" {
  years =
    read_counts(towns, header + "2020,São José\u{a0},São José,general,urgent,\u{a0}7\n\u{a0},,,,,")
  expect years.get(2020)
    == [Count { home: 0, hospital: 0, specialty: :general, urgency: :urgent, admissions: 7 }]
  expect problem_with("\u{a0}" + header) == "The file has no counts."
}
