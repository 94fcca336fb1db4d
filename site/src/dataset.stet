// Where the counts come from: the made-up years, or a file that the person has opened.
import ./local_files
import ./made_up/admissions { first_year, last_year }
import ./made_up/state { towns }
import ./rules/counts { Count }
import ./rules/counts_file { read_counts, write_counts }
import ./rules/csv_file { Problem }

data Opened { name: Text, years: Map<Int, List<Count>> }

var opened: Opened? = none

pub live file_name: Text? = @opened?.name

pub live years: List<Int> = if @opened is some(file) {
  file.years.keys().sorted()
} else {
  List.filled_by(last_year - first_year + 1, i => first_year + i)
}

// Returns the year that's asked for if it has counts, or else the latest that has.
pub fn nearest_year(wanted: Int?) -> Int {
  if wanted is some(year) and @years.has(year) { return year }
  @years.last() else panic("a file with no years is refused")
}

pub fn counts_in(year: Int) -> List<Count> {
  if @opened is some(file) { file.years.get(year) else [] } else { admissions.counts_in(year) }
}

pub fn read(text: Str) -> Map<Int, List<Count>> fails Problem { read_counts(towns, text) }

pub fn open(name: Str, take counts: Map<Int, List<Count>>) {
  @opened = Opened { name, years: counts }
}

pub fn close() { @opened = none }

pub fn download(year: Int) {
  local_files.download_csv("admissions-{year}.csv", write_counts(towns, year, counts_in(year)))
}
