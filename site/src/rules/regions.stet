// The figures that the page shows for each region.
import ./flows { Balance, Flow, Percent, admissions, balances, misses }
import ./partition { Partition }
import ./study { Study }
import ./town { Town }

// `hub` is the town that treats the most patients, or the largest if none treats any. `bypassing`
// counts the residents' admissions that passed a nearer hospital.
pub data Region {
  key id: Size,
  name: Text,
  hub: Size,
  towns: List<Size>,
  population: Int,
  balance: Balance,
  bed_days: Balance,
  bypassing: Int,
  is_short: Bool,
}

pub fn Region.treats_anyone(self) -> Bool { @balance.kept + @balance.received > 0 }

// The regions of one map, with the most populous first.
pub type Regions { pub readonly partition: Partition, pub readonly all: List<Region> }
  // Every town's region is listed, and none is listed twice.
  claim every id in @partition.region_of { @all.any(region => region.id == id) }
  claim @all.all_distinct(region => region.id)
  // A region lists just its own towns, once each. It has at least the one that it's known by.
  claim every region in @all {
    region.towns.has(region.id)
      and region.towns.has(region.hub)
      and region.towns.all_distinct(town => town)
  }
  claim every region in @all {
    every town: Size {
      region.towns.has(town) == (@partition.region_of.get(town) == region.id)
    }
  }
  // What the listed regions send, the listed regions receive.
  claim @all.sum(region => region.balance.sent) == @all.sum(region => region.balance.received)

// However a map was made, a reader finds each town under exactly one of its regions.
pub proof fn each_town_is_listed_once(regions: Regions, town: Size) {
  require town < regions.partition.region_of.size
  claim regions.all.count(region => region.towns.has(town)) == 1
}

// A region is called what `names` has for its hub.
pub fn describe(
  partition: Partition,
  towns: [Town],
  names: [Text],
  study: Study,
  target: Percent,
) -> Regions {
  claim result.partition == partition

  // No admission is lost or counted twice.
  claim result.all.sum(region => region.balance.kept)
      + result.all.sum(region => region.balance.sent)
    == study.flows.sum(flow => flow.admissions)

  // A region has its own admissions.
  claim every region in result.all {
    balances(study.flows, partition.region_of).get(region.id) == region.balance
  }

  // A region is marked exactly when it misses the target.
  claim every region in result.all {
    region.is_short == misses(partition.region_of, study.flows, region.id, target)
  }

  standing = balances(study.flows, partition.region_of)
  bed_days = balances(study.bed_days, partition.region_of)
  treated = treated_in_each(towns.size, study)
  bypassing = bypassing_from_each(partition, study)
  ids = partition.regions()
  all = ids.map(id => {
    members = partition.towns_in(id)
    hub = members.max_by(town => (treated[town], towns[town].population))
      else panic("a region has a town")
    Region {
      id,
      name: names[hub],
      hub,
      towns: members,
      population: members.sum(town => towns[town].population),
      balance: standing[id],
      bed_days: bed_days[id],
      bypassing: bypassing[id],
      is_short: not standing[id].meets(target),
    }
  })

  proof listed_regions_have_all(partition, study.flows, standing, ids)
  prove all.sum(region => region.balance.kept) == ids.sum(id => standing[id].kept)
  prove all.sum(region => region.balance.sent) == ids.sum(id => standing[id].sent)
  prove all.sum(region => region.balance.received) == ids.sum(id => standing[id].received)
  Regions { partition, all: all.sorted_by(region => -region.population) }
}

// A number that isn't a region's has no admissions, so a total loses nothing by leaving it out.
proof fn listed_regions_have_all(
  partition: Partition,
  flows: [Flow],
  found: [Balance],
  ids: [Size],
) {
  require ids
    == range_list(0, partition.region_of.size).filter(town => partition.region_of[town] == town)
  require found.size == partition.region_of.size
  require every region, balance in found {
    balance.kept == admissions(flows, partition.region_of, region, :kept)
      and balance.sent == admissions(flows, partition.region_of, region, :sent)
      and balance.received == admissions(flows, partition.region_of, region, :received)
  }

  claim ids.sum(id => found[id].kept) == found.sum(balance => balance.kept)
  claim ids.sum(id => found[id].sent) == found.sum(balance => balance.sent)
  claim ids.sum(id => found[id].received) == found.sum(balance => balance.received)

  prove every id, balance in found { partition.region_of[id] == id or balance == Balance {} }
}

pub fn treated_in_each(town_count: Size, study: Study) -> List<Int> {
  var treated = List.filled(town_count, 0)
  for flow in study.flows { treated[flow.hospital] += flow.admissions }
  treated
}

fn bypassing_from_each(partition: Partition, study: Study) -> List<Int> {
  var bypassing = List.filled(partition.region_of.size, 0)
  for bypass in study.bypasses {
    bypassing[partition.region_of[bypass.trip.home]] += bypass.trip.admissions
  }

  bypassing
}

pub fn Regions.of(self, town: Size) -> read Region {
  require town < @partition.region_of.size
  claim @all.has(result) and result.towns.has(town)

  @all.first_where(region => region.id == @partition.region_of[town])
    else panic("every town has a region")
}

pub fn Regions.are_together(self, a: Size, b: Size) -> Bool {
  @partition.region_of[a] == @partition.region_of[b]
}

pub fn Regions.short_count(self) -> Int { @all.count(region => region.is_short) }

// The whole state's balance, where a trip is sent and received if it crosses a region's edge.
pub fn Regions.total(self) -> Balance {
  claim result.sent == result.received
  claim result.kept == @all.sum(region => region.balance.kept)
  claim result.sent == @all.sum(region => region.balance.sent)

  Balance {
    kept: @all.sum(region => region.balance.kept),
    sent: @all.sum(region => region.balance.sent),
    received: @all.sum(region => region.balance.received),
  }
}
