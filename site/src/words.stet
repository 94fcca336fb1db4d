// How figures are written.
import unicode
import ./made_up/state { towns }
import ./rules/beds { days_in_year, nearest_bed }
import ./rules/draft { Draft }
import ./rules/editing { Edit }
import ./rules/flows { Balance }
import ./rules/merging { Merge }
import ./rules/regions { Region, Regions }
import ./rules/town { Town }

pub fn kept_share(balance: Balance) -> Text {
  if balance.kept_percent() is some(percent) { "{percent}%" } else { "–" }
}

expect kept_share(Balance { kept: 6996, sent: 3004 }) == "69%"
expect kept_share(Balance { received: 3 }) == "–"

pub fn marked_share(balance: Balance, is_short: Bool) -> Text {
  if is_short { "▼ {kept_share(balance)}" } else { kept_share(balance) }
}

pub fn trip(home: Size, hospital: Size) -> Text { "{towns[home].name} → {towns[hospital].name}" }

// A share that isn't quite none or all is never rounded to either.
pub fn share(part: Int, whole: Int) -> Text {
  if whole == 0 { return "–" }
  percent = (200 * part + whole) / (2 * whole)
  if percent == 0 and part > 0 {
    "<1%"
  } else if percent == 100 and part < whole {
    ">99%"
  } else {
    "{percent}%"
  }
}

expect [share(1, 8), share(0, 8), share(1, 900), share(899, 900)] == ["13%", "0%", "<1%", ">99%"]

pub fn admissions(count: Int) -> Text {
  "{count.with_commas()} {if count == 1 { "admission" } else { "admissions" }}"
}

// The beds that a year's bed days keep filled. Less than one is said so, and never rounded up.
pub fn beds(bed_days: Int) -> Text {
  if bed_days < days_in_year {
    "less than one bed"
  } else {
    "about {nearest_bed(bed_days).with_noun("bed", "beds")}"
  }
}

expect [beds(364), beds(547), beds(548)] == ["less than one bed", "about 1 bed", "about 2 beds"]

pub fn about_town(town: Town, region: Region) -> Text {
  hospital = if town.has_hospital() {
    "Offers {town.offers.map(it => unicode.lower(it.label)).join(", ")}"
  } else {
    "No hospital"
  }

  "{town.name}, {town.population.with_commas()} residents, in the {region.name} region. {hospital}."
}

// Tells one merge. `before` has the regions as they stood just before it.
pub fn merge(step: Merge, before: Regions) -> Text {
  joins = "{before.of(step.joining).name} joins {before.of(step.joined).name}"
  if step.residents == 0 { return "{joins}, having no admissions of its own." }
  if step.sent == 0 {
    return "{joins}, as no neighbor that it could join treats its patients."
  }

  "{joins}, which treats {share(step.sent, step.residents)} of its patients."
}

pub fn edit_made(change: Edit, before: Draft, after: Draft) -> Text {
  match change {
    :move(town, _) => "Moved {towns[town].name} to {after.names[town]}."
    :split(town, _) => "Made {towns[town].name} the region {after.names[town]}."
    :join(town, _) => "Joined {before.names[town]} to {after.names[town]}."
    :rename(town, _) => "Renamed {before.names[town]} to {after.names[town]}."
  }
}

pub fn towns_moved(count: Size) -> Text {
  if count == 0 { "No town moved." } else { "{count.with_noun("town", "towns")} moved." }
}

// Not every larger group is tried, so nothing is said of those.
pub fn held_back(count: Size) -> Text {
  which = match count {
    1 => "it"
    2 => "either or both"
    else => "any one or two of them"
  }

  "{count.with_noun("town was", "towns were")} held back, as moving {which} would leave a region in pieces."
}

expect held_back(1) == "1 town was held back, as moving it would leave a region in pieces."
