// The draft's regions against the target, for every specialty at once.
import csv
import fields { Fields }
import icons { Icon }
import extra/data_table { Query, column }
import ../atlas { Comparison }
import ../local_files
import ../rules/care { specialty_choices }
import ../rules/counts { Count }
import ../rules/csv_file
import ../rules/scorecard { Score, region_scores, state_score }
import ../words

// `place` is where a row's score is in the list.
data ScoreRow { place: Size, region: Text, beds: Int }

ScoreRow is Fields

const headings: List<Text> = specialty_choices.map(specialty => specialty?.label else "All")

// `counts` are all of the year's.
pub view Scorecard(comparison: Comparison, counts: List<Count>, on.select: Size) {
  live regions = comparison.by(:draft).regions
  live urgency = comparison.study.care.urgency
  live scores = region_scores(@regions, counts, @urgency, comparison.target) + [
    state_score("The state, draft", @regions.partition, counts, @urgency),
    state_score("The state, official", comparison.official.regions.partition, counts, @urgency),
  ]

  // Nothing is sorted or paged, so the state's rows always close the table.
  live columns = [column("region", "Region", sortable: false)]
    + List.filled_by(headings.size, i => column("{i}", headings[i], numeric: true, has_data: false))
    + [column("beds", "Beds", sortable: false)]
  live table = data_table.table(
    List.filled_by(@scores.size, place => ScoreRow {
      place,
      region: @scores[place].name,
      beds: @scores[place].beds,
    }),
    row => "{row.place}",
    @columns,
    Query { page_size: @scores.size },
    on.query: {},
  )

  fn download() {
    name = "scorecard-{comparison.year}-{@urgency?.name else "any"}-{comparison.target}.csv"
    local_files.download_csv(name, as_csv(@scores))
  }

  <section class="sheet scorecard">
    <header>
      <div>
        <p class="eyebrow">"{@urgency?.label else "Any urgency"} · {comparison.year}"</p>
        <h2>"The draft's scorecard"</h2>
        <p class="muted">
          "The share of its own that each region treats, with ▼ below the {comparison.target}% target. "
          "Beds are those that its residents fill anywhere on an average day."
        </p>
      </div>
      <button on.click={download()}><Icon name={icons.download}/>"Download scorecard"</button>
    </header>
    <data_table.Table table={@table} label="Scorecard" cards={false} class="pin-first">
      view cell(row, field) {
        if field == "beds" {
          {row.beds.with_commas()}
        } else if field.to_int() is some(i) {
          share = @scores.get(row.place)?.cells.get(i) else return
          <span class.missed={share.is_short}>
            {words.marked_share(share.balance, share.is_short)}
          </span>
        } else if @regions.all.get(row.place) is some(region) {
          <button class="link" on.click={on.select(region.hub)}>{row.region}</button>
        } else {
          <span class="state">{row.region}</span>
        }
      }
    </data_table.Table>
  </section>
}

fn as_csv(scores: [Score]) -> Text {
  // The first column has the regions' names, which are words even if they look like numbers.
  var writer = csv.Writer.for_people(',', [:words])
  writer.write_row(["Region"] + headings + ["Beds"])
  for score in scores {
    shares = score.cells.map(cell => words.marked_share(cell.balance, cell.is_short))
    writer.write_row([score.name] + shares + ["{score.beds}"])
  }

  csv_file.finish(edit writer)
}
