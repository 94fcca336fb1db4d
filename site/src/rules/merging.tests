import ../helpers/small_maps { in_a_row }

fn flows_of(rows: [(Size, Size, Size)]) -> List<Flow> {
  rows.map(((home, hospital, count)) => Flow { home, hospital, admissions: count })
}

// Five towns in a row, with a hospital at each end. The one in town 4 keeps 60% of its own.
const valley = flows_of([
  (0, 0, 100), (1, 0, 9), (1, 4, 1), (2, 0, 2), (2, 4, 8), (3, 4, 10), (4, 4, 60), (4, 0, 40),
])

fn merge_valley(target: Percent, most_towns: Size = 5) -> Merging {
  merge_towns(5, in_a_row(5), valley, Goal { target, most_towns })
}

test "towns join the hospital that they use, and the strongest tie goes first" {
  merging = merge_valley(60)
  expect merging.outcome.region_of == [0, 0, 4, 4, 4]
  expect merging.merges == [
    Merge { joining: 3, joined: 4, sent: 10, residents: 10 },
    Merge { joining: 1, joined: 0, sent: 9, residents: 10 },
    Merge { joining: 2, joined: 3, sent: 8, residents: 10 },
  ]
  expect merging.after(0).region_of == [0, 1, 2, 3, 4]
  expect merging.after(2).region_of == [0, 0, 2, 4, 4]
}

test "a region that's exactly on the target stays, and one point more merges it" {
  // The eastern three keep 78 of 120, which is 65%.
  expect merge_valley(65).outcome.regions() == [0, 4]
  expect merge_valley(66).outcome.regions() == [0]
  expect merge_valley(66).merges.last() == Merge { joining: 2, joined: 1, sent: 42, residents: 120 }
}

test "the size limit can leave a region short" {
  expect merge_valley(66, most_towns: 4).outcome.region_of == [0, 0, 4, 4, 4]
}

test "a town can't skip over its neighbor to reach its hospital" {
  flows = flows_of([(0, 0, 10), (1, 1, 10), (2, 0, 1)])
  merging = merge_towns(3, in_a_row(3), flows, Goal { target: 70, most_towns: 3 })
  expect merging.outcome.region_of == [0, 1, 1]
}

test "an island stays alone, and a town with no admissions joins a neighbor" {
  flows = flows_of([(0, 0, 10), (2, 0, 5)])
  merging = merge_towns(3, in_a_row(2), flows, Goal { target: 70, most_towns: 3 })
  expect merging.outcome.region_of == [0, 0, 2]
}

test "a town with no admissions of its own joins the neighbor that its hospital serves" {
  flows = flows_of([(0, 0, 10), (2, 2, 10), (2, 1, 1)])
  merging = merge_towns(3, in_a_row(3), flows, Goal { target: 70, most_towns: 3 })
  expect merging.outcome.region_of == [0, 2, 2]
}

type Town = Size where it < 7

test "each merge is the strongest tie of a short region, by a fresh count" (
  pairs: List<(Town, Town)>,
  rows: List<(Town, Town, u8)>,
  target: Percent,
) {
  borders = pairs.map(((a, b)) => Border { a, b })
  flows = rows.map(((home, hospital, count)) => Flow { home, hospital, admissions: count })
  merging = merge_towns(7, borders, flows, Goal { target, most_towns: 7 })
  expect merging.outcome.regions().size == 7 - merging.merges.size
  for step, merge in merging.merges {
    region_of = merging.after(step).region_of
    expect (merge.sent, merge.residents) == tally(flows, region_of, merge.joining, merge.joined)
    for (a, b) in pairs + pairs.map(((x, y)) => (y, x)) {
      (kept, residents) = tally(flows, region_of, a, a)
      if region_of[a] == region_of[b] or kept * 100 >= target * residents { continue }
      expect tally(flows, region_of, a, b).0 * merge.residents <= merge.sent * residents
    }
  }
}

// Returns how many residents of one town's region went to the other's, and how many went anywhere.
fn tally(flows: [Flow], region_of: [Size], from: Size, to: Size) -> (Int, Int) {
  residents = flows.filter(flow => region_of[flow.home] == region_of[from])
  sent = residents.filter(flow => region_of[flow.hospital] == region_of[to])
  (sent.sum(flow => Int(flow.admissions)), residents.sum(flow => Int(flow.admissions)))
}

type Few = Size where it < 4

// Counts this small often tie, and often leave a town with no admissions.
test "the merges are those of a slow model, with ties and a size limit" (
  pairs: List<(Town, Town)>,
  rows: List<(Town, Town, Few)>,
  target: Percent,
  most_towns: Town,
) {
  flows = rows.map(((home, hospital, count)) => Flow { home, hospital, admissions: count })
  goal = Goal { target, most_towns: most_towns + 1 }
  merging = merge_towns(7, pairs.map(((a, b)) => Border { a, b }), flows, goal)
  var region_of = List.filled_by(7, town => Size(town))
  for step, merge in merging.merges {
    expect merging.after(step).region_of == region_of
    expect model_merge(pairs, flows, region_of, goal) == merge
    (leaving, staying) = (region_of[merge.joining], region_of[merge.joined])
    region_of = region_of.map(region => if region == leaving { staying } else { region })
  }

  expect model_merge(pairs, flows, region_of, goal) is none
  expect merging.outcome.region_of == region_of and merging.after(99).region_of == region_of
}

// The next merge as README.md tells it, with everything counted afresh and shares compared exactly.
fn model_merge(pairs: [(Town, Town)], flows: [Flow], region_of: [Size], goal: Goal) -> Merge? {
  var best: Merge? = none, best_returning = 0
  for (joining, joined) in pairs.flat_map(((a, b)) => [(a, b), (b, a)]) {
    (kept, residents) = tally(flows, region_of, joining, joining)
    size = region_of.count(region => region == region_of[joining] or region == region_of[joined])
    if region_of[joining] == region_of[joined] or size > goal.most_towns { continue }
    if residents > 0 and 100 * kept >= goal.target * residents { continue }
    sent = tally(flows, region_of, joining, joined).0
    returning = tally(flows, region_of, joined, joining).0
    if best is some(rival) {
      lead = sent * max(rival.residents, 1) - rival.sent * max(residents, 1)
      if lead < 0 or (lead == 0 and returning <= best_returning) { continue }
    }

    (best, best_returning) = (Merge { joining, joined, sent, residents }, returning)
  }

  best
}
