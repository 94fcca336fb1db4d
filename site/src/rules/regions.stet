// The figures that the page shows for each region.
import ./flows { Balance, Percent, balances, misses }
import ./partition { Partition }
import ./study { Study }
import ./town { Town }

// `hub` is the town that treats the most patients, or the largest if none treats any. `bypassing`
// counts the residents' admissions that passed a nearer hospital.
pub data Region {
  key id: Size,
  name: Text,
  hub: Size,
  towns: List<Size>,
  population: Int,
  balance: Balance,
  bed_days: Balance,
  bypassing: Int,
  is_short: Bool,
}

pub fn Region.treats_anyone(self) -> Bool { @balance.kept + @balance.received > 0 }

// The regions of one map, with the most populous first.
pub data Regions { partition: Partition, all: List<Region> }

// A region is called what `names` has for its hub.
pub fn describe(
  partition: Partition,
  towns: [Town],
  names: [Text],
  study: Study,
  target: Percent,
) -> Regions {
  claim result.partition.region_of == partition.region_of

  // Every town's region is listed.
  claim every id in partition.region_of { result.all.any(region => region.id == id) }

  // A region lists just its own towns, and has its own admissions.
  claim every region in result.all {
    every town in 0..partition.region_of.size {
      region.towns.has(town) == (partition.region_of[town] == region.id)
    }
  }

  claim every region in result.all {
    balances(study.flows, partition.region_of).get(region.id) == region.balance
  }

  // A region is marked exactly when it misses the target.
  claim every region in result.all {
    region.is_short == misses(partition.region_of, study.flows, region.id, target)
  }

  admissions = balances(study.flows, partition.region_of)
  bed_days = balances(study.bed_days, partition.region_of)
  treated = treated_in_each(towns.size, study)
  bypassing = bypassing_from_each(partition, study)
  all = partition.regions().map(id => {
    members = partition.towns_in(id)
    hub = members.max_by(town => (treated[town], towns[town].population))
      else panic("a region has a town")
    Region {
      id,
      name: names[hub],
      hub,
      towns: members,
      population: members.sum(town => towns[town].population),
      balance: admissions[id],
      bed_days: bed_days[id],
      bypassing: bypassing[id],
      is_short: not admissions[id].meets(target),
    }
  })

  Regions { partition, all: all.sorted_by(region => -region.population) }
}

pub fn treated_in_each(town_count: Size, study: Study) -> List<Int> {
  var treated = List.filled(town_count, 0)
  for flow in study.flows { treated[flow.hospital] += flow.admissions }
  treated
}

fn bypassing_from_each(partition: Partition, study: Study) -> List<Int> {
  var bypassing = List.filled(partition.region_of.size, 0)
  for bypass in study.bypasses {
    bypassing[partition.region_of[bypass.trip.home]] += bypass.trip.admissions
  }

  bypassing
}

pub fn Regions.of(self, town: Size) -> read Region {
  @all.first_where(region => region.id == @partition.region_of[town])
    else panic("every town has a region")
}

pub fn Regions.are_together(self, a: Size, b: Size) -> Bool {
  @partition.region_of[a] == @partition.region_of[b]
}

pub fn Regions.short_count(self) -> Int { @all.count(region => region.is_short) }

// The whole state's balance, where a trip is sent and received if it crosses a region's edge.
pub fn Regions.total(self) -> Balance {
  Balance {
    kept: @all.sum(region => region.balance.kept),
    sent: @all.sum(region => region.balance.sent),
    received: @all.sum(region => region.balance.received),
  }
}
