// A draft as a CSV file, with a row for each town.
import csv
import unicode
import ./counts_file { Problem, invalid_csv, plain }
import ./draft { Draft, Name, Refusal, name_from }
import ./partition { Border }
import ./town { Town }

const columns: List<Text> = ["town", "region"]

// A refusal counts any more missing towns than these.
const most_named = 10

pub fn write_draft(towns: [Town], draft: Draft) -> Text {
  var writer = csv.Writer.for_people(',', [:words, :words])
  writer.write_row(columns)
  for town in List.filled_by(towns.size, it => it).sorted_by(it => plain(towns[it].name)) {
    writer.write_row([towns[town].name, draft.names[town]])
  }

  "\u{feff}{writer.take_text()}"
}

pub fn read_draft(towns: [Town], borders: [Border], text: Str) -> Draft fails Problem {
  require every border in borders { border.a < towns.size and border.b < towns.size }
  claim if succeeds {
    result.names.size == towns.size and result.partition.borders == borders
  }

  found = read_rows(towns, text) catch csv.ParseError(error) { fail invalid_csv(error) }
  names = List.filled_by(towns.size, town => found.get(town) else fail missing_from(found, towns))
  Draft(borders, names) catch refusal { fail Problem { message: refusal.message(towns) } }
}

// Returns the region's name for each town that's listed.
fn read_rows(towns: [Town], text: Str) -> Map<Int, Name> {
  // Only the heading shows the separator, since a name can have any.
  heading = text.lines().first_where(line => not unicode.trim(line).is_empty()) else ""
  var reader = csv.named_reader(text, csv.guess_separator(heading))
  reader.rename_columns(name => plain(name))
  if reader.names.sorted() != columns.sorted() {
    fail Problem { message: "The first line has to name just these columns: {columns.join(", ")}." }
  }

  plain_names = towns.map(town => plain(town.name))
  var found = Map<Int, Name>()
  while reader.next() {
    if reader.row.all(it => unicode.trim(it).is_empty()) { continue }
    written = cell(reader, "town")
    town = plain_names.find(plain(written)) else fail on_line(
      reader,
      "“{unicode.trim(written).first_bytes(60)}” isn't a town of this state.",
    )
    if found.has(town) { fail on_line(reader, "{towns[town].name} is listed twice.") }
    found[town] = name_from(cell(reader, "region")) catch refusal {
      fail on_line(
        reader,
        "the region of {towns[town].name} has a bad name. {refusal.message(towns)}",
      )
    }
  }

  found
}

fn cell(reader: csv.Reader, column: Str) -> Text {
  csv.unescape_formula(reader.get(column) else panic("the heading was checked"))
}

fn on_line(reader: csv.Reader, message: Str) -> Problem {
  Problem { message: "Line {reader.line}: {message}" }
}

fn missing_from(found: Map<Int, Name>, towns: [Town]) -> Problem {
  missing = List.filled_by(towns.size, it => it).filter(it => not found.has(it))
  named = missing.first_items(most_named).map(it => towns[it].name).join(", ")
  more = if missing.size > most_named { " and {missing.size - most_named} more" } else { "" }
  Problem { message: "There's no row for {named}{more}." }
}
