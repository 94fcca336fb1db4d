// Yearly counts as a CSV file, which a spreadsheet can edit.
import csv
import unicode
import ./care { Specialty, Urgency }
import ./counts { Count }
import ./csv_file { Problem, plain, raw_cell, read_rows }
import ./town { Town, town_numbers }

pub const columns: List<Text> = ["year", "home", "hospital", "specialty", "urgency", "admissions"]

// More than any town sends anywhere, and small enough that no total can overflow.
const most_admissions = 10_000_000

pub fn write_counts(towns: [Town], year: Int, counts: [Count]) -> Text {
  var writer = csv.Writer.for_people(',')
  writer.write_row(columns)
  for count in counts {
    (home, hospital) = (towns[count.home].name, towns[count.hospital].name)
    writer.write_row([
      "{year}",
      home,
      hospital,
      count.specialty.name,
      count.urgency.name,
      "{count.admissions}",
    ])
  }

  csv_file.finish(edit writer)
}

// Returns the counts of each year in the file. One bad row refuses the whole file, since regions
// drawn from the rest would be wrong and look right.
pub fn read_counts(towns: [Town], text: Str) -> Map<Int, List<Count>> fails Problem {
  numbers = Map.of(town_numbers(towns.size), it => (plain(towns[it].name), it))
  var years = Map<Int, List<Count>>()
  read_rows(text, csv.guess_separator(text), columns, reader => {
    year = whole_number(reader, "year", 1900, 2200)
    count = read_count(reader, towns, numbers)
    edit counts = years.get_or_insert(year, [])
    if count.admissions > 0 { counts.push(count) }
  })

  if years.is_empty() { fail Problem { message: "The file has no counts." } }
  years
}

fn read_count(reader: csv.Reader, towns: [Town], numbers: Map<Text, Size>) -> Count {
  claim if succeeds {
    towns.get(result.hospital) is some(town)
      and (result.admissions == 0 or town.offers.has(result.specialty))
  }

  home =
    numbers.get(plain(cell(reader, "home"))) else fail not_a(reader, "home", "a town of this state")
  hospital = numbers.get(plain(cell(reader, "hospital")))
    else fail not_a(reader, "hospital", "a town of this state")
  care = plain(cell(reader, "specialty"))
  specialty = Specialty.all.first_where(it => care == it.name or care == plain(it.label))
    else fail not_a(reader, "specialty", "one of {Specialty.all.map(it => it.name).join(", ")}")
  urgency = Urgency.from_name(plain(cell(reader, "urgency")))
    else fail not_a(reader, "urgency", "elective, urgent or emergency")
  admissions = whole_number(reader, "admissions", 0, most_admissions)
  is_offered = towns[hospital].offers.has(specialty)
  if admissions > 0 and not is_offered {
    fail not_a(reader, "hospital", "a town whose hospital offers {plain(specialty.label)}")
  }

  Count { home, hospital, specialty, urgency, admissions }
}

fn whole_number(reader: csv.Reader, column: Str, least: Size, most: Size) -> Size {
  if cell(reader, column).parse_digits(10) is some(number) and least <= number <= most {
    return Size(number)
  }

  fail not_a(reader, column, "a whole number from {least} to {most}")
}

fn cell(reader: csv.Reader, column: Str) -> Text { unicode.trim(raw_cell(reader, column)) }

fn not_a(reader: csv.Reader, column: Str, wanted: Str) -> Problem {
  Problem {
    message: "Line {reader.line}: the {column} “{cell(reader, column).first_bytes(60)}” should be {wanted}.",
  }
}
