// What all of the page's CSV files have in common, whatever is in them.
import csv
import text_search
import unicode

// Why a file can't be opened, in a sentence for the person who chose it.
pub data Problem { message: Text }

// Gives `read_row` each row that isn't blank. The heading has to name just `columns`, in any order.
pub fn read_rows(
  text: Str,
  separator: csv.Separator,
  columns: [Text],
  read_row: fn(csv.Reader) fails Problem,
) fails Problem {
  {
    var reader = csv.named_reader(text, separator)
    reader.rename_columns(name => plain(name))
    if reader.names.sorted() != columns.sorted() {
      fail Problem {
        message: "The first line has to name just these columns: {columns.join(", ")}.",
      }
    }

    while reader.next() {
      // Spreadsheets often leave rows of empty cells at the end.
      if not reader.row.all(it => unicode.trim(it).is_empty()) { read_row(reader) }
    }
  } catch csv.ParseError(error) {
    fail Problem { message: "Line {error.line} isn't valid CSV: {error.kind.message()}." }
  }
}

// A cell of the row that's being read, just as it's written.
pub fn raw_cell(reader: csv.Reader, column: Str) -> Str {
  reader.get(column) else panic("the heading was checked")
}

// A file's names match ours whatever their capitals, their accents and the space round them.
pub fn plain(name: Str) -> Text { text_search.fold(unicode.trim(name)) }

// Returns the whole file. Excel needs the byte-order mark to get the accents right.
pub fn finish(edit writer: csv.Writer) -> Text { "\u{feff}{writer.take_text()}" }
