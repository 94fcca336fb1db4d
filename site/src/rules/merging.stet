// Merges neighboring towns into regions, until each treats enough of its own residents.
import ./flows { Flow, Percent, balances, misses }
import ./partition { Border, Partition, region_count }
import ./ties { Ties }

// `most_towns` is the most that one region may have.
pub data Goal { target: Percent, most_towns: Size }

// The region of the town `joining` joins that of its neighbor `joined`. It had been sending that
// region `sent` of its residents' admissions, which numbered `residents`.
pub data Merge { joining: Size, joined: Size, sent: Int, residents: Int }

// The replay is of the real merging: its merges, each across a border, lead to the outcome.
pub type Merging { pub readonly merges: List<Merge>, pub readonly outcome: Partition }
  claim @outcome.region_of == regions_after(@outcome.region_of.size, @merges)
  claim every merge in @merges { @outcome.touch(merge.joining, merge.joined) }

// Each town's region after these merges, if every town starts alone.
pub spec fn regions_after(town_count: Size, merges: [Merge]) -> [Size] {
  claim result.size == town_count

  last = merges.last() else return range_list(0, town_count).map(town => Size(town))
  before = regions_after(town_count, merges[..merges.size - 1])
  before.map(region => if before.get(last.joining) == region {
    before.get(last.joined) else region
  } else {
    region
  })
}

// A region may join the one next door if it misses the target, and the two aren't too large
// together.
spec fn may_join(
  region_of: [Size],
  flows: [Flow],
  goal: Goal,
  joining: Size,
  joined: Size,
) -> Bool {
  region_of.get(joining) is some(from)
    and region_of.get(joined) is some(to)
    and from != to
    and misses(region_of, flows, from, goal.target)
    and region_of.count(region => region == from) + region_of.count(region => region == to)
      <= goal.most_towns
}

pub spec fn are_all_allowed(merges: [Merge], town_count: Size, flows: [Flow], goal: Goal) -> Bool {
  every step, merge in merges {
    may_join(regions_after(town_count, merges[..step]), flows, goal, merge.joining, merge.joined)
  }
}

pub spec fn is_settled(partition: Partition, flows: [Flow], goal: Goal) -> Bool {
  every border in partition.borders {
    not may_join(partition.region_of, flows, goal, border.a, border.b)
      and not may_join(partition.region_of, flows, goal, border.b, border.a)
  }
}

pub fn merge_towns(town_count: Size, borders: [Border], flows: [Flow], goal: Goal) -> Merging {
  require every border in borders { border.a < town_count and border.b < town_count }
  claim result.outcome.borders == borders and result.outcome.region_of.size == town_count

  // A region is left short of the target only if it has no neighbor that's small enough to join.
  claim is_settled(result.outcome, flows, goal)
  claim every region in 0..town_count {
    result.outcome.region_of.count(other => other == region) <= max(goal.most_towns, 1)
  }

  // At every step, the region that's made to join is one that misses the target.
  claim are_all_allowed(result.merges, town_count, flows, goal)

  // Towns that all treat enough of their own are left as they are.
  claim if every town in 0..town_count {
    not misses(regions_after(town_count, []), flows, town, goal.target)
  } {
    result.merges.is_empty()
  }

  // Each merge leaves one region fewer, so the merging ends.
  claim region_count(result.outcome.region_of) == town_count - result.merges.size
  claim terminates

  var partition = Partition(town_count, borders)
  var ties = Ties(town_count, flows)
  var merges = List<Merge>()
  loop {
    invariant partition.region_of == regions_after(town_count, merges)
    invariant are_all_allowed(merges, town_count, flows, goal)
    invariant region_count(partition.region_of) == town_count - merges.size
    decreases region_count(partition.region_of)

    merge = next_merge(partition, flows, ties, goal)
      else return Merging { merges, outcome: partition }
    ties.merge(partition.region_of[merge.joining], partition.region_of[merge.joined])
    partition.join(merge.joining, merge.joined)
    merges.push(merge)
  }
}

// Picks the short region that sends the largest share of its residents to one neighbor. So regions
// spread outward from the hospitals, and a town whose hospital isn't next door waits for it.
// Between equal shares, a region joins the neighbor that sends it the most.
fn next_merge(partition: Partition, flows: [Flow], ties: Ties, goal: Goal) -> Merge? {
  claim (result is none) == is_settled(partition, flows, goal)

  // A region that meets the target is never made to join another.
  claim if result is some(merge) {
    partition.touch(merge.joining, merge.joined)
      and may_join(partition.region_of, flows, goal, merge.joining, merge.joined)
  }

  standing = balances(flows, partition.region_of)
  sizes = partition.sizes()
  var best: Merge? = none, strongest = (0.0, 0)
  for border in partition.borders {
    for (joining, joined) in [(border.a, border.b), (border.b, border.a)] {
      (from, to) = (partition.region_of[joining], partition.region_of[joined])
      if from == to or standing[from].meets(goal.target) { continue }
      if sizes[from] + sizes[to] > goal.most_towns { continue }
      merge = Merge {
        joining,
        joined,
        sent: ties.between(from, to),
        residents: standing[from].residents(),
      }

      strength = (merge.share(), ties.between(to, from))
      if best is none or strength > strongest { (best, strongest) = (merge, strength) }
    }
  }

  best
}

fn Merge.share(self) -> F64 { F64(@sent) / F64(max(@residents, 1)) }

// Returns the regions as they stood after the first few merges.
pub fn Merging.after(self, steps: Size) -> Partition {
  claim result.borders == @outcome.borders
  claim result.region_of
    == regions_after(@outcome.region_of.size, @merges[..min(steps, @merges.size)])

  if steps >= @merges.size { return @outcome }
  var partition = Partition(@outcome.region_of.size, @outcome.borders)

  // allow(slow-guard): A state has only a few hundred borders to look through.
  for step, merge in @merges[..steps] {
    invariant partition.region_of == regions_after(@outcome.region_of.size, @merges[..step])

    partition.join(merge.joining, merge.joined)
  }

  partition
}
