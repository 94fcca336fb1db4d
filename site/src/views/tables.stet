// All the figures, in tables to sort and search.
import icons { Icon }
import extra/data_table { DataTable, Query, column }
import widgets/tabs
import ../atlas { Comparison, Scheme }
import ../local_files
import ../made_up/state { towns }
import ../rows { detour_row, region_rows, town_rows, towns_as_csv }
import ../rules/town { town_numbers }
import ../rules/trade { detours_from }
import ../selection { Selection }

pub table Sheet | label: Str {
  official      | "Official regions"
  traveled      | "Traveled regions"
  draft         | "Draft regions"
  towns         | "Towns"
  bypasses      | "Bypassing trips"
}

pub view Tables(
  comparison: Comparison,
  most_towns: Size,
  selection: Selection?,
  edit sheet: Sheet,
  edit bypass_query: Query,
  on.select: (Scheme, Size),
) {
  live sheets = Sheet.all.filter(it => it != :draft or comparison.has(:draft))
  live shown_sheet = if @sheets.has(@sheet) { @sheet } else { Sheet.official }

  <section id="tables" class="sheet tables" tabindex="-1">
    <header>
      <p class="eyebrow">{comparison.title()}</p>
      <h2>"The figures"</h2>
    </header>
    <tabs.Tabs
      id="sheets"
      class="sheets"
      aria-label="Tables"
      items={@sheets}
      selected={@shown_sheet}
      on.select={@sheet = value}
    >
      view label(tab) { {tab.label} }
    </tabs.Tabs>
    <tabs.Panel id="sheets">
      match @shown_sheet {
        :official => <RegionTable
          comparison={comparison}
          scheme={:official}
          on.select={on.select((:official, value))}
        />
        :traveled => <RegionTable
          comparison={comparison}
          scheme={:traveled}
          on.select={on.select((:traveled, value))}
        />
        :draft => <RegionTable
          comparison={comparison}
          scheme={:draft}
          on.select={on.select((:draft, value))}
        />
        :towns => <TownTable comparison={comparison} most_towns={most_towns}/>
        :bypasses => <DetourTable
          comparison={comparison}
          selection={selection}
          query={edit @bypass_query}
        />
      }
    </tabs.Panel>
  </section>
}

view RegionTable(comparison: Comparison, scheme: Scheme, on.select: Size) {
  live columns = [
    column("region", "Region"),
    column("towns", "Towns"),
    column("residents", "Residents"),
    column("admissions", "Admissions"),
    column("treats", "Treats its own"),
    column("status", "Status"),
    column("sends", "Sends away"),
    column("imports", "Imports"),
    column("net_beds", "Net beds"),
    column("bypasses", "Bypasses"),
  ]
  live table = data_table.table(
    region_rows(comparison, scheme),
    row => "{row.hub}",
    @columns,
    default_sort: "-residents",
  )

  <p class="note">
    "Net beds are those that other regions' residents fill here on an average day, less those that its own fill elsewhere."
  </p>
  <data_table.Table table={@table} label="Regions" cards={false} class="pin-first">
    view cell(row, field) {
      match field {
        "region" => <button class="link" on.click={on.select(row.hub)}>{row.region}</button>
        "treats" => if row.treats is some(percent) { "{percent}%" } else { "–" }
        "status" => <span class="badge" class.danger={row.status == "Missed"}>{row.status}</span>
        "net_beds" => "{if row.net_beds > 0 { "+" } else { "" }}{row.net_beds.with_commas()}"
        else => "{grouped(@table.cell_text(row, field))}"
      }
    }
  </data_table.Table>
  if @table.page_count > 1 { <data_table.Footer table={@table}/> }
}

view TownTable(comparison: Comparison, most_towns: Size) {
  live columns = [
    column("town", "Town"),
    column("residents", "Residents"),
    column("official", "Official region", filter: true),
    column("traveled", "Traveled region", filter: true),
    column("draft", "Draft region", filter: true),
    column("offers", "Hospital offers"),
  ].filter(it => it.field != "draft" or comparison.has(:draft))
  live table =
    data_table.table(town_rows(comparison), row => row.town, @columns, default_sort: "town")

  fn download() {
    care = comparison.study.care
    limit = if most_towns < towns.size { "-max{most_towns}" } else { "" }
    name = "regions-{comparison.year}-{care.specialty?.name else "all"}-{care.urgency?.name else "any"}-{comparison.target}{limit}.csv"
    local_files.download_csv(name, towns_as_csv(comparison))
  }

  <p class="note">
    if comparison.has(:draft) {
      "Each town is in one official region, one traveled region and one draft region."
    } else {
      "Each town is in one official region and one traveled region."
    }
  </p>
  <DataTable table={@table} label="Towns" cards={false}>
    view cell(row, field) {
      // A draft region's name may look like a number.
      if field == "residents" {
        {row.residents.with_commas()}
      } else {
        {@table.cell_text(row, field)}
      }
    }
    view buttons() {
      <button on.click={download()}><Icon name={icons.download}/>"Download all towns"</button>
    }
  </DataTable>
}

// The page keeps this table's search, order and page, so that the panel's link can clear them.
view DetourTable(comparison: Comparison, selection: Selection?, edit query: Query) {
  live columns = [
    column("home", "From"),
    column("hospital", "Treated in"),
    column("specialty", "Specialty"),
    column("admissions", "Admissions"),
    column("km", "Trip, km"),
    column("nearer", "Nearest that offers it"),
    column("nearer_km", "Nearest, km"),
  ]
  live homes = if selection is some(chosen) {
    chosen.region.towns
  } else {
    town_numbers(towns.size)
  }

  live detours = detours_from(@homes, comparison.study.bypasses).map(detour_row)
  live table = data_table.table(
    @detours,
    row => "{row.home}/{row.hospital}/{row.specialty}",
    @columns,
    @query,
    default_sort: "-admissions",
    on.query: @query = value,
  )

  <p class="note">
    if selection is some(chosen) {
      "Trips by residents of the {chosen.region.name} region."
    } else {
      "Trips in the whole state. Select a region to see only its residents'."
    }
  </p>
  <DataTable
    table={@table}
    label="Bypassing trips"
    cards={false}
    empty="No trip passes a nearer hospital."
  >
    view cell(row, field) { {grouped(@table.cell_text(row, field))} }
  </DataTable>
}

// Puts commas in a cell that's a number.
fn grouped(cell: Str) -> Text { cell.to_int().map(number => number.with_commas()) else cell }
