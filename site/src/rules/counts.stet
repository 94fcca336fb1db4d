// A year's counts of admissions. They're totals between towns, and say nothing about any person.
import ./care { Care, Specialty, Urgency }
import ./flows { Direction, Flow, admissions }

pub data Count {
  home: Size,
  hospital: Size,
  specialty: Specialty,
  urgency: Urgency,
  admissions: Size,
}

pub spec fn is_for(care: Care, count: Count) -> Bool {
  (care.specialty is none or care.specialty == count.specialty)
    and (care.urgency is none or care.urgency == count.urgency)
}

// Whether a region keeps, sends or receives these admissions, or has no part in them.
pub spec fn goes(count: Count, region_of: [Size], region: Int, direction: Direction) -> Bool {
  lives_here = region_of.get(count.home) == region
  is_treated_here = region_of.get(count.hospital) == region
  match direction {
    :kept => lives_here and is_treated_here
    :sent => lives_here and not is_treated_here
    :received => is_treated_here and not lives_here
    :elsewhere => not lives_here and not is_treated_here
  }
}

// The admissions that a region keeps, sends or receives, straight from the counts.
pub spec fn counted(counts: [Count], region_of: [Size], region: Int, direction: Direction) -> Int {
  counts.sum(count => if goes(count, region_of, region, direction) { count.admissions } else { 0 })
}

// The days that those admissions keep a bed.
pub spec fn days_counted(
  counts: [Count],
  region_of: [Size],
  region: Int,
  direction: Direction,
) -> Int {
  counts.sum(count => if goes(count, region_of, region, direction) {
    count.admissions * count.specialty.stay
  } else {
    0
  })
}

// Whether flows give every region the same figures as the counts, however the regions are drawn.
pub spec fn stand_for(flows: [Flow], counts: [Count]) -> Bool {
  flows.sum(flow => flow.admissions) == counts.sum(count => count.admissions)
    and every region_of: List<Size> {
      every region: Size {
        every direction: Direction {
          admissions(flows, region_of, region, direction)
            == counted(counts, region_of, region, direction)
        }
      }
    }
}

pub fn counts_of(care: Care, counts: [Count]) -> List<Count> {
  claim result == counts.filter(count => is_for(care, count))

  counts.filter(
    count => (care.specialty else count.specialty) == count.specialty
      and (care.urgency else count.urgency) == count.urgency
  )
}

// Adds up the counts for each pair of towns, whatever their care.
pub fn flows_of(counts: [Count]) -> List<Flow> {
  claim stand_for(result, counts)
  claim every home: Size {
    every hospital: Size {
      result.sum(flow => if flow.home == home and flow.hospital == hospital {
        flow.admissions
      } else {
        0
      })
        == counts.sum(count => if count.home == home and count.hospital == hospital {
          count.admissions
        } else {
          0
        })
    }
  }

  var flows = List<Flow>()
  var places = Map<(Size, Size), Size>()
  for count in counts {
    invariant every pair, place in places {
      place < flows.size and (flows[place].home, flows[place].hospital) == pair
    }

    if places.get((count.home, count.hospital)) is some(place) {
      flows[place].admissions += count.admissions
    } else {
      places[(count.home, count.hospital)] = flows.size
      flows.push(Flow { home: count.home, hospital: count.hospital, admissions: count.admissions })
    }
  }

  flows
}
