// Merges neighboring towns into regions, until each treats enough of its own residents.
import ./flows { Flow, Percent, balances, misses }
import ./partition { Border, Partition }
import ./ties { Ties }

// `most_towns` is the most that one region may have.
pub data Goal { target: Percent, most_towns: Size }

// The region of the town `joining` joins that of its neighbor `joined`. It had been sending that
// region `sent` of its residents' admissions, which numbered `residents`.
pub data Merge { joining: Size, joined: Size, sent: Int, residents: Int }

pub data Merging { merges: List<Merge>, outcome: Partition }

// A region may join the one next door if it misses the target, and the two aren't too large
// together.
spec fn may_join(
  region_of: [Size],
  flows: [Flow],
  goal: Goal,
  joining: Size,
  joined: Size,
) -> Bool {
  region_of.get(joining) is some(from)
    and region_of.get(joined) is some(to)
    and from != to
    and misses(region_of, flows, from, goal.target)
    and region_of.count(region => region == from) + region_of.count(region => region == to)
      <= goal.most_towns
}

spec fn is_settled(partition: Partition, flows: [Flow], goal: Goal) -> Bool {
  every border in partition.borders {
    not may_join(partition.region_of, flows, goal, border.a, border.b)
      and not may_join(partition.region_of, flows, goal, border.b, border.a)
  }
}

pub fn merge_towns(town_count: Size, borders: [Border], flows: [Flow], goal: Goal) -> Merging {
  require every border in borders { border.a < town_count and border.b < town_count }
  claim result.outcome.borders == borders and result.outcome.region_of.size == town_count

  // A region is left short of the target only if it has no neighbor that's small enough to join.
  claim is_settled(result.outcome, flows, goal)
  claim every region in 0..town_count {
    result.outcome.region_of.count(other => other == region) <= max(goal.most_towns, 1)
  }

  var partition = Partition(town_count, borders)
  var ties = Ties(town_count, flows)
  var merges = List<Merge>()
  loop {
    merge = next_merge(partition, flows, ties, goal)
      else return Merging { merges, outcome: partition }
    ties.merge(partition.region_of[merge.joining], partition.region_of[merge.joined])
    partition.join(merge.joining, merge.joined)
    merges.push(merge)
  }
}

// Picks the short region that sends the largest share of its residents to one neighbor. So regions
// spread outward from the hospitals, and a town whose hospital isn't next door waits for it.
// Between equal shares, a region joins the neighbor that sends it the most.
fn next_merge(partition: Partition, flows: [Flow], ties: Ties, goal: Goal) -> Merge? {
  claim (result is none) == is_settled(partition, flows, goal)

  // A region that meets the target is never made to join another.
  claim if result is some(merge) {
    partition.touch(merge.joining, merge.joined)
      and may_join(partition.region_of, flows, goal, merge.joining, merge.joined)
  }

  standing = balances(flows, partition.region_of)
  sizes = partition.sizes()
  var best: Merge? = none, strongest = (0.0, 0)
  for border in partition.borders {
    for (joining, joined) in [(border.a, border.b), (border.b, border.a)] {
      (from, to) = (partition.region_of[joining], partition.region_of[joined])
      if from == to or standing[from].meets(goal.target) { continue }
      if sizes[from] + sizes[to] > goal.most_towns { continue }
      merge = Merge {
        joining,
        joined,
        sent: ties.between(from, to),
        residents: standing[from].residents(),
      }

      strength = (merge.share(), ties.between(to, from))
      if best is none or strength > strongest { (best, strongest) = (merge, strength) }
    }
  }

  best
}

fn Merge.share(self) -> F64 { F64(@sent) / F64(max(@residents, 1)) }

// Returns the regions as they stood after the first few merges.
pub fn Merging.after(self, steps: Size) -> Partition {
  if steps >= @merges.size { return @outcome }
  var partition = Partition(@outcome.region_of.size, @outcome.borders)

  // allow(slow-guard): A state has only a few hundred borders to look through.
  for merge in @merges[..steps] { partition.join(merge.joining, merge.joined) }
  partition
}
