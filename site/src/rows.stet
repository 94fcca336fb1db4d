// The rows of the page's tables, which can also be downloaded.
import csv
import fields { Fields }
import ./atlas { Comparison, Scheme }
import ./made_up/state { towns }
import ./rules/beds { nearest_bed }
import ./rules/csv_file
import ./rules/flows { Balance }
import ./rules/name_order { by_character_code }
import ./rules/regions { Region }
import ./rules/trade { Detour }

// `net_beds` is the beds that other regions' residents fill here, less those that its own fill
// elsewhere. `treats` is a percentage, rounded down.
pub data RegionRow {
  region: Text,
  hub: Size,
  towns: Size,
  residents: Int,
  admissions: Int,
  treats: Int?,
  status: Text,
  sends: Int,
  imports: Int,
  net_beds: Int,
  bypasses: Int,
}

pub RegionRow is Fields

pub fn region_rows(comparison: Comparison, scheme: Scheme) -> List<RegionRow> {
  comparison.by(scheme).regions.all.map(region => RegionRow {
    region: region.name,
    hub: region.hub,
    towns: region.towns.size,
    residents: region.population,
    admissions: region.balance.residents(),
    treats: region.balance.kept_percent(),
    status: status_of(region),
    sends: region.balance.sent,
    imports: region.balance.received,
    net_beds: net_beds(region.bed_days),
    bypasses: region.bypassing,
  })
}

fn status_of(region: Region) -> Text {
  if region.is_short { "Missed" } else { "Met" }
}

fn net_beds(bed_days: Balance) -> Int { nearest_bed(Int(bed_days.received) - bed_days.sent) }

expect net_beds(Balance { sent: 183 }) == -1 and net_beds(Balance { sent: 182 }) == 0
expect net_beds(Balance { kept: 900, sent: 10, received: 193 }) == 1

// `draft` and `draft_status` are empty if there's no draft.
pub data TownRow {
  town: Text,
  residents: Int,
  offers: Text,
  official: Text,
  traveled: Text,
  draft: Text,
  official_status: Text,
  traveled_status: Text,
  draft_status: Text,
}

pub TownRow is Fields

pub fn town_rows(comparison: Comparison) -> List<TownRow> {
  List.filled_by(towns.size, number => TownRow {
    town: towns[number].name,
    residents: towns[number].population,
    offers: if towns[number].has_hospital() {
      towns[number].offers.map(specialty => specialty.label).join(", ")
    } else {
      "No hospital"
    },
    official: comparison.official.regions.of(number).name,
    traveled: comparison.traveled.regions.of(number).name,
    draft: comparison.draft.map(it => copy it.regions.of(number).name) else "",
    official_status: status_of(comparison.official.regions.of(number)),
    traveled_status: status_of(comparison.traveled.regions.of(number)),
    draft_status: comparison.draft.map(it => status_of(it.regions.of(number))) else "",
  })
}

// The file is read away from the maps, so it has to carry their marks. No column is written as
// words, so a draft region's name that looks like a number is left as one.
pub fn towns_as_csv(comparison: Comparison) -> Text {
  var writer = csv.Writer.for_people(',')
  headings: List<Text> = [
    "town", "residents", "official region", "traveled region", "official status", "traveled status",
    "draft region", "draft status",
  ]
  width = if comparison.has(:draft) { headings.size } else { headings.size - 2 }
  writer.write_row(headings[..width])
  for row in town_rows(comparison).sorted_by(it => by_character_code(it.town)) {
    cells: List<Text> = [
      row.town,
      "{row.residents}",
      row.official,
      row.traveled,
      row.official_status,
      row.traveled_status,
      row.draft,
      row.draft_status,
    ]
    writer.write_row(cells[..width])
  }

  csv_file.finish(edit writer)
}

pub data DetourRow {
  home: Text,
  hospital: Text,
  specialty: Text,
  km: Int,
  nearer: Text,
  nearer_km: Int,
  admissions: Int,
}

pub DetourRow is Fields

pub fn detour_row(detour: Detour) -> DetourRow {
  (home, hospital, nearer) = (towns[detour.home], towns[detour.hospital], towns[detour.nearer])
  DetourRow {
    home: home.name,
    hospital: hospital.name,
    specialty: detour.specialty.label,
    km: home.km_to(hospital),
    nearer: nearer.name,
    nearer_km: home.km_to(nearer),
    admissions: detour.admissions,
  }
}
