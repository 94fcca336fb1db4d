// How figures are written.
import ./made_up/state { towns }
import ./rules/flows { Balance }

// This rounds down, so a region that misses its target never looks as if it has reached it.
pub fn kept_share(balance: Balance) -> Text {
  if balance.residents() == 0 { "–" } else { "{100 * balance.kept / balance.residents()}%" }
}

expect kept_share(Balance { kept: 6996, sent: 3004 }) == "69%"
expect kept_share(Balance { received: 3 }) == "–"

pub fn trip(home: Size, hospital: Size) -> Text { "{towns[home].name} → {towns[hospital].name}" }

// A share that isn't quite none or all is never rounded to either.
pub fn share(part: Int, whole: Int) -> Text {
  if whole == 0 { return "–" }
  percent = (200 * part + whole) / (2 * whole)
  if percent == 0 and part > 0 {
    "<1%"
  } else if percent == 100 and part < whole {
    ">99%"
  } else {
    "{percent}%"
  }
}

expect [share(1, 8), share(0, 8), share(1, 900), share(899, 900)] == ["13%", "0%", "<1%", ">99%"]
