// How figures are written.
import ./made_up/state { towns }
import ./rules/flows { Balance }

// This rounds down, so a region that misses its target never looks as if it has reached it.
pub fn kept_share(balance: Balance) -> Text {
  if balance.residents() == 0 { "–" } else { "{100 * balance.kept / balance.residents()}%" }
}

expect kept_share(Balance { kept: 6996, sent: 3004 }) == "69%"
expect kept_share(Balance { received: 3 }) == "–"

pub fn trip(home: Size, hospital: Size) -> Text { "{towns[home].name} → {towns[hospital].name}" }
