// Reads a file from the person's device, and saves one there.
import ./rules/csv_file { Problem }

const largest_file = 20_000_000

pub fn text_of(file: File) -> Text fails Problem {
  if Files.size(file) > largest_file { fail Problem { message: "The file is larger than 20 MB." } }
  (await Files.read_text(file)) else fail Problem {
    message: "The file isn't UTF-8 text. In a spreadsheet, save it as “CSV UTF-8”.",
  }
}

pub fn download_csv(name: Str, text: Str) {
  Files.download(Files.from_bytes(name, "text/csv", text))
}
