// A draft as a CSV file, with a row for each town.
import csv
import unicode
import ./csv_file { Problem, plain, raw_cell, read_rows }
import ./draft { Draft, Name, Refusal, name_from }
import ./name_order { alphabetical }
import ./partition { Border }
import ./town { Town, town_numbers }

const columns: List<Text> = ["town", "region"]

// A refusal counts any more missing towns than these.
const most_named = 10

pub fn write_draft(towns: [Town], draft: Draft) -> Text {
  // A name has to come back from a spreadsheet as it was, even one that looks like a number.
  var writer = csv.Writer.for_people(',', [:words, :words])
  writer.write_row(columns)
  for town in town_numbers(towns.size).sorted_by(it => alphabetical(towns[it].name)) {
    writer.write_row([towns[town].name, draft.names[town]])
  }

  csv_file.finish(edit writer)
}

pub fn read_draft(towns: [Town], borders: [Border], text: Str) -> Draft fails Problem {
  require every border in borders { border.a < towns.size and border.b < towns.size }
  claim if succeeds {
    result.names.size == towns.size and result.partition.borders == borders
  }

  found = listed_regions(towns, text)
  names = List.filled_by(towns.size, town => found.get(town) else fail missing_from(found, towns))
  Draft(borders, names) catch refusal { fail Problem { message: refusal.message(towns) } }
}

// Returns the region's name for each town that's listed.
fn listed_regions(towns: [Town], text: Str) -> Map<Int, Name> {
  // Only the heading shows the separator, since a name can have any.
  heading = text.lines().first_where(line => not unicode.trim(line).is_empty()) else ""
  plain_names = towns.map(town => plain(town.name))
  var found = Map<Int, Name>()
  read_rows(text, csv.guess_separator(heading), columns, reader => {
    written = cell(reader, "town")
    town = plain_names.find(plain(written)) else fail on_line(
      reader,
      "“{unicode.trim(written).first_bytes(60)}” isn't a town of this state.",
    )
    if found.has(town) { fail on_line(reader, "{towns[town].name} is listed twice.") }
    found[town] = name_from(cell(reader, "region")) catch refusal {
      fail on_line(
        reader,
        "the region of {towns[town].name} has a bad name. {refusal.message(towns)}",
      )
    }
  })

  found
}

// The planner types a region's name, so it may have been written with a ' to stop it running as a
// formula.
fn cell(reader: csv.Reader, column: Str) -> Text { csv.unescape_formula(raw_cell(reader, column)) }

fn on_line(reader: csv.Reader, message: Str) -> Problem {
  Problem { message: "Line {reader.line}: {message}" }
}

fn missing_from(found: Map<Int, Name>, towns: [Town]) -> Problem {
  missing = town_numbers(towns.size).filter(it => not found.has(it))
  named = missing.first_items(most_named).map(it => towns[it].name).join(", ")
  more = if missing.size > most_named { " and {missing.size - most_named} more" } else { "" }
  Problem { message: "There's no row for {named}{more}." }
}
