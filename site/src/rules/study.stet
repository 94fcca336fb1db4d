// One kind of care in one year, with all that's worked out from it before any region is drawn.
import ./bypass { Bypass, bypasses }
import ./care { Care }
import ./counts { Count, counts_of, flows_of }
import ./flows { Flow }
import ./town { Town }

// `bed_days` has the same trips as `flows`, but counts the days that they keep a bed.
pub data Study {
  care: Care,
  counts: List<Count>,
  flows: List<Flow>,
  bed_days: List<Flow>,
  bypasses: List<Bypass>,
}

pub fn Study.new(towns: [Town], year: [Count], care: Care) -> Study {
  counts = counts_of(care, year)
  Study {
    care,
    counts,
    flows: flows_of(counts),
    bed_days: flows_of(counts.map(count => Count {
      ..count,
      admissions: count.admissions * count.specialty.stay,
    })),
    bypasses: bypasses(towns, counts),
  }
}

pub fn Study.admissions(self) -> Int { @flows.sum(flow => flow.admissions) }

pub fn Study.bypassing(self) -> Int { @bypasses.sum(bypass => bypass.trip.admissions) }
