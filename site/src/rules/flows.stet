// Admissions between towns, and what they add up to for each region.

// The admissions of residents of `home` to the hospital in `hospital`, which may be the same town.
pub data Flow { home: Size, hospital: Size, admissions: Size }

// A region's admissions. It `kept` those of its residents that it treated itself, `sent` the rest
// away, and `received` those of other regions' residents.
pub data Balance { kept: Size = 0, sent: Size = 0, received: Size = 0 }

// The share of its own residents that a region has to treat.
pub type Percent = Int where 0 <= it <= 100

pub fn Balance.residents(self) -> Int { @kept + @sent }

// This rounds down, so a region that misses its target never looks as if it has reached it.
pub fn Balance.kept_percent(self) -> Int? {
  claim every target: Percent {
    @meets(target) == (result is some(percent) and percent >= target)
  }

  claim if result is some(percent) { 0 <= percent <= 100 } else { @kept + @sent == 0 }

  if @residents() == 0 { none } else { 100 * @kept / @residents() }
}

// The comparison is exact, so 69.96% misses a target of 70%. A region with no admissions has no
// share to compare, and doesn't meet any target.
pub fn Balance.meets(self, target: Percent) -> Bool {
  claim result == (@kept + @sent > 0 and 100 * @kept >= target * (@kept + @sent))

  residents = @residents()
  residents > 0 and 100 * @kept >= target * residents
}

pub type Direction = kept | sent | received | elsewhere

// What a flow is to one region.
pub fn Flow.direction(self, region_of: [Size], region: Int) -> Direction {
  match (region_of.get(@home) == region, region_of.get(@hospital) == region) {
    (true, true) => :kept
    (true, false) => :sent
    (false, true) => :received
    (false, false) => :elsewhere
  }
}

pub spec fn admissions(flows: [Flow], region_of: [Size], region: Int, direction: Direction) -> Int {
  flows.sum(flow => if flow.direction(region_of, region) == direction {
    flow.admissions
  } else {
    0
  })
}

pub spec fn misses(region_of: [Size], flows: [Flow], region: Size, target: Percent) -> Bool {
  kept = admissions(flows, region_of, region, :kept)
  residents = kept + admissions(flows, region_of, region, :sent)
  residents == 0 or 100 * kept < target * residents
}

// Returns each region's balance, at the region's number.
pub fn balances(flows: [Flow], region_of: [Size]) -> List<Balance> {
  claim result.size == region_of.size
  claim every region, balance in result {
    balance.kept == admissions(flows, region_of, region, :kept)
      and balance.sent == admissions(flows, region_of, region, :sent)
      and balance.received == admissions(flows, region_of, region, :received)
  }

  // Across the state, admissions sent out equal admissions received.
  claim result.sum(balance => balance.sent) == result.sum(balance => balance.received)

  // No admission is lost or counted twice.
  claim result.sum(balance => balance.kept) + result.sum(balance => balance.sent)
    == flows.sum(flow => flow.admissions)

  var found = List.filled(region_of.size, Balance {})
  for flow in flows {
    (from, to) = (region_of[flow.home], region_of[flow.hospital])
    if from == to {
      found[from].kept += flow.admissions
    } else {
      found[from].sent += flow.admissions
      found[to].received += flow.admissions
    }
  }

  found
}
