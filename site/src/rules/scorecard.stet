// How one map does for every specialty at once.
import ./beds { nearest_bed }
import ./care { Care, Specialty, Urgency, specialty_choices }
import ./counts { Count, counted, counts_of, days_counted, flows_of, is_for }
import ./flows { Balance, Percent, balances }
import ./partition { Partition }
import ./regions { Regions }

pub data Cell { balance: Balance, is_short: Bool }

// There's a cell for each of `specialty_choices`. `beds` are those that the residents fill anywhere
// on an average day, for all specialties.
pub data Score { name: Text, cells: List<Cell>, beds: Int }

spec fn counts_for(year: [Count], specialty: Specialty?, urgency: Urgency?) -> [Count] {
  year.filter(count => is_for(Care { specialty, urgency }, count))
}

spec fn staying(counts: [Count], region_of: [Size]) -> Int {
  counts.sum(count => if region_of.get(count.home) == region_of.get(count.hospital) {
    count.admissions
  } else {
    0
  })
}

spec fn is_nearest_bed(beds: Int, bed_days: Int) -> Bool {
  -365 < 2 * (365 * beds - bed_days) < 365
}

// Returns a row for each region, in their order.
pub fn region_scores(
  regions: Regions,
  year: [Count],
  urgency: Urgency?,
  target: Percent,
) -> List<Score> {
  spec region_of = regions.partition.region_of
  claim result.size == regions.all.size
  claim every row, region in regions.all {
    score = result[row]
    score.name == region.name
      and score.cells.size == specialty_choices.size
      and every column, cell in score.cells {
        counts = counts_for(year, specialty_choices[column], urgency)
        kept = counted(counts, region_of, region.id, :kept)
        sent = counted(counts, region_of, region.id, :sent)
        cell.balance.kept == kept
          and cell.balance.sent == sent
          and cell.is_short == (kept + sent == 0 or 100 * kept < target * (kept + sent))
      }
  }

  claim every row, region in regions.all {
    counts = counts_for(year, none, urgency)
    is_nearest_bed(
      result[row].beds,
      days_counted(counts, region_of, region.id, :kept)
        + days_counted(counts, region_of, region.id, :sent),
    )
  }

  columns =
    specialty_choices.map(specialty => balances_for(regions.partition, year, specialty, urgency))
  bed_days = bed_days_from_each(regions.partition, counts_of(Care { urgency }, year))
  regions.all.map(region => Score {
    name: region.name,
    cells: columns.map(column => Cell {
      balance: column[region.id],
      is_short: not column[region.id].meets(target),
    }),
    beds: nearest_bed(bed_days[region.id]),
  })
}

// The whole state's row, where an admission is kept if it stays in its region. The target is for
// regions, so this is never marked.
pub fn state_score(name: Str, partition: Partition, year: [Count], urgency: Urgency?) -> Score {
  claim result.cells.size == specialty_choices.size
  claim every column, cell in result.cells {
    counts = counts_for(year, specialty_choices[column], urgency)
    not cell.is_short
      and cell.balance.kept + cell.balance.sent == counts.sum(count => count.admissions)
      and cell.balance.kept == staying(counts, partition.region_of)
  }

  claim is_nearest_bed(
    result.beds,
    counts_for(year, none, urgency).sum(count => count.admissions * count.specialty.stay),
  )

  Score {
    name,
    cells: specialty_choices.map(specialty => Cell {
      balance: state_balance(partition, counts_of(Care { specialty, urgency }, year)),
      is_short: false,
    }),
    beds: nearest_bed(
      counts_of(Care { urgency }, year).sum(count => count.admissions * count.specialty.stay)
    ),
  }
}

fn balances_for(
  partition: Partition,
  year: [Count],
  specialty: Specialty?,
  urgency: Urgency?,
) -> List<Balance> {
  balances(flows_of(counts_of(Care { specialty, urgency }, year)), partition.region_of)
}

fn state_balance(partition: Partition, counts: [Count]) -> Balance {
  claim result.kept + result.sent == counts.sum(count => count.admissions)
  claim result.kept == staying(counts, partition.region_of)

  var balance = Balance {}
  for count in counts {
    if partition.region_of[count.home] == partition.region_of[count.hospital] {
      balance.kept += count.admissions
    } else {
      balance.sent += count.admissions
      balance.received += count.admissions
    }
  }

  balance
}

fn bed_days_from_each(partition: Partition, counts: [Count]) -> List<Size> {
  claim result.size == partition.region_of.size
  claim every region, days in result {
    days
      == days_counted(counts, partition.region_of, region, :kept)
        + days_counted(counts, partition.region_of, region, :sent)
  }

  var days = List.filled(partition.region_of.size, Size(0))
  for count in counts {
    days[partition.region_of[count.home]] += count.admissions * count.specialty.stay
  }

  days
}
