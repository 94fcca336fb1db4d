// One kind of care in one year, with all that's worked out from it before any region is drawn.
import ./bypass { Bypass, are_the_bypasses, bypasses }
import ./care { Care }
import ./counts { Count, counts_of, days_counted, flows_of, is_for, stand_for }
import ./flows { Direction, Flow, admissions }
import ./town { Town }

// `bed_days` has the same trips as `flows`, but counts the days that they keep a bed.
pub type Study {
  pub readonly care: Care,
  pub readonly counts: List<Count>,
  pub readonly flows: List<Flow>,
  pub readonly bed_days: List<Flow>,
  pub readonly bypasses: List<Bypass>,
}
  claim stand_for(@flows, @counts)
  claim every region_of: List<Size> {
    every region: Size {
      every direction: Direction {
        admissions(@bed_days, region_of, region, direction)
          == days_counted(@counts, region_of, region, direction)
      }
    }
  }
  // A town's trips for one specialty all name the same hospital as the one that they passed.
  claim every a in @bypasses {
    every b in @bypasses {
      if a.trip.home == b.trip.home and a.trip.specialty == b.trip.specialty {
        a.nearer == b.nearer
      }
    }
  }

pub fn Study.new(towns: [Town], year: [Count], care: Care) -> Study {
  claim result.care == care and result.counts == year.filter(count => is_for(care, count))
  claim are_the_bypasses(result.bypasses, towns, result.counts)

  counts = counts_of(care, year)
  Study {
    care,
    counts,
    flows: flows_of(counts),
    bed_days: flows_of(counts.map(count => Count {
      ..count,
      admissions: count.admissions * count.specialty.stay,
    })),
    bypasses: bypasses(towns, counts),
  }
}

pub fn Study.admissions(self) -> Int {
  claim result == @counts.sum(count => count.admissions)

  @flows.sum(flow => flow.admissions)
}

pub fn Study.bypassing(self) -> Int { @bypasses.sum(bypass => bypass.trip.admissions) }
