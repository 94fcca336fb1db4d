// A year's counts of admissions. They're totals between towns, and say nothing about any person.
import ./care { Care, Specialty, Urgency }
import ./flows { Flow }

pub data Count {
  home: Size,
  hospital: Size,
  specialty: Specialty,
  urgency: Urgency,
  admissions: Size,
}

pub fn counts_of(care: Care, counts: [Count]) -> List<Count> {
  claim result == counts.filter(
    count => (care.specialty is none or care.specialty == count.specialty)
      and (care.urgency is none or care.urgency == count.urgency)
  )

  counts.filter(
    count => (care.specialty else count.specialty) == count.specialty
      and (care.urgency else count.urgency) == count.urgency
  )
}

// Adds up the counts for each pair of towns, whatever their care.
pub fn flows_of(counts: [Count]) -> List<Flow> {
  claim result.sum(flow => flow.admissions) == counts.sum(count => count.admissions)
  claim every home: Size {
    every hospital: Size {
      result.sum(flow => if flow.home == home and flow.hospital == hospital {
        flow.admissions
      } else {
        0
      })
        == counts.sum(count => if count.home == home and count.hospital == hospital {
          count.admissions
        } else {
          0
        })
    }
  }

  var flows = List<Flow>()
  var places = Map<(Size, Size), Size>()
  for count in counts {
    invariant every pair, place in places {
      place < flows.size and (flows[place].home, flows[place].hospital) == pair
    }

    if places.get((count.home, count.hospital)) is some(place) {
      flows[place].admissions += count.admissions
    } else {
      places[(count.home, count.hospital)] = flows.size
      flows.push(Flow { home: count.home, hospital: count.hospital, admissions: count.admissions })
    }
  }

  flows
}
