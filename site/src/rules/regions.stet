// The figures that the page shows for each region.
import ./bypass { Bypass }
import ./counts { counted, days_counted }
import ./flows { Balance, Flow, Percent, admissions, balances, misses }
import ./partition { Partition }
import ./study { Study }
import ./town { Town }

part proofs/regions

// `hub` is the town that treats the most patients, or the largest if none treats any. `bypassing`
// counts the residents' admissions that passed a nearer hospital.
pub data Region {
  key id: Size,
  name: Text,
  hub: Size,
  towns: List<Size>,
  population: Int,
  balance: Balance,
  bed_days: Balance,
  bypassing: Int,
  is_short: Bool,
}

pub fn Region.treats_anyone(self) -> Bool { @balance.kept + @balance.received > 0 }

// The regions of one map, with the most populous first.
pub type Regions { pub readonly partition: Partition, pub readonly all: List<Region> }
  // Every town's region is listed, and none is listed twice.
  claim every id in @partition.region_of { @all.any(region => region.id == id) }
  claim @all.all_distinct(region => region.id)
  // A region lists just its own towns, once each. It has at least the one that it's known by.
  claim every region in @all {
    region.towns.has(region.id)
      and region.towns.has(region.hub)
      and region.towns.all_distinct(town => town)
  }
  claim every region in @all {
    every town: Size {
      region.towns.has(town) == (@partition.region_of.get(town) == region.id)
    }
  }
  // What the listed regions send, the listed regions receive.
  claim @all.sum(region => region.balance.sent) == @all.sum(region => region.balance.received)

// However a map was made, a reader finds each town under exactly one of its regions.
pub proof fn each_town_is_listed_once(regions: Regions, town: Size) {
  require town < regions.partition.region_of.size
  claim regions.all.count(region => region.towns.has(town)) == 1
}

// A region's bypasses are those of its own residents, wherever they were treated.
pub spec fn bypassing_from(bypasses: [Bypass], region_of: [Size], region: Int) -> Int {
  bypasses.sum(bypass => if region_of.get(bypass.trip.home) == region {
    bypass.trip.admissions
  } else {
    0
  })
}

// Whether a map's figures and marks are those of this study and this target.
pub spec fn tells_of(regions: Regions, study: Study, target: Percent) -> Bool {
  region_of = regions.partition.region_of

  // No admission is lost or counted twice.
  regions.all.sum(region => region.balance.kept) + regions.all.sum(region => region.balance.sent)
      == study.counts.sum(count => count.admissions)
    and every region in regions.all {
      region.balance.kept == counted(study.counts, region_of, region.id, :kept)
        and region.balance.sent == counted(study.counts, region_of, region.id, :sent)
        and region.balance.received == counted(study.counts, region_of, region.id, :received)
        and region.bed_days.kept == days_counted(study.counts, region_of, region.id, :kept)
        and region.bed_days.sent == days_counted(study.counts, region_of, region.id, :sent)
        and region.bed_days.received == days_counted(study.counts, region_of, region.id, :received)
        and region.bypassing == bypassing_from(study.bypasses, region_of, region.id)
        and region.is_short == misses(region_of, study.flows, region.id, target)
    }
}

// A region is called what `names` has for its hub.
pub fn describe(
  partition: Partition,
  towns: [Town],
  names: [Text],
  study: Study,
  target: Percent,
) -> Regions {
  claim result.partition == partition and tells_of(result, study, target)
  claim every region in result.all { names.get(region.hub) == region.name }

  standing = balances(study.flows, partition.region_of)
  bed_days = balances(study.bed_days, partition.region_of)
  treated = treated_in_each(towns.size, study)
  bypassing = bypassing_from_each(partition, study)
  ids = partition.regions()
  all = ids.map(id => {
    members = partition.towns_in(id)
    hub = members.max_by(town => (treated[town], towns[town].population))
      else panic("a region has a town")
    Region {
      id,
      name: names[hub],
      hub,
      towns: members,
      population: members.sum(town => towns[town].population),
      balance: standing[id],
      bed_days: bed_days[id],
      bypassing: bypassing[id],
      is_short: not standing[id].meets(target),
    }
  })

  proof listed_regions_have_all(partition, study.flows, standing, ids)
  prove all.sum(region => region.balance.kept) == ids.sum(id => standing[id].kept)
  prove all.sum(region => region.balance.sent) == ids.sum(id => standing[id].sent)
  prove all.sum(region => region.balance.received) == ids.sum(id => standing[id].received)
  Regions { partition, all: all.sorted_by(region => -region.population) }
}

pub fn treated_in_each(town_count: Size, study: Study) -> List<Int> {
  var treated = List.filled(town_count, 0)
  for flow in study.flows { treated[flow.hospital] += flow.admissions }
  treated
}

fn bypassing_from_each(partition: Partition, study: Study) -> List<Int> {
  claim result.size == partition.region_of.size
  claim every region, total in result {
    total == bypassing_from(study.bypasses, partition.region_of, region)
  }

  var bypassing = List.filled(partition.region_of.size, 0)
  for bypass in study.bypasses {
    bypassing[partition.region_of[bypass.trip.home]] += bypass.trip.admissions
  }

  bypassing
}

pub fn Regions.of(self, town: Size) -> read Region {
  require town < @partition.region_of.size
  claim @all.has(result) and result.towns.has(town)

  @all.first_where(region => region.id == @partition.region_of[town])
    else panic("every town has a region")
}

pub fn Regions.are_together(self, a: Size, b: Size) -> Bool {
  @partition.region_of[a] == @partition.region_of[b]
}

pub fn Regions.short_count(self) -> Int { @all.count(region => region.is_short) }

// The whole state's balance, where a trip is sent and received if it crosses a region's edge.
pub fn Regions.total(self) -> Balance {
  claim result.sent == result.received
  claim result.kept == @all.sum(region => region.balance.kept)
  claim result.sent == @all.sum(region => region.balance.sent)

  Balance {
    kept: @all.sum(region => region.balance.kept),
    sent: @all.sum(region => region.balance.sent),
    received: @all.sum(region => region.balance.received),
  }
}
