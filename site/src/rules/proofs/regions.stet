part of regions

// A number that isn't a region's has no admissions, so a total loses nothing by leaving it out.
proof fn listed_regions_have_all(
  partition: Partition,
  flows: [Flow],
  found: [Balance],
  ids: [Size],
) {
  require ids
    == range_list(0, partition.region_of.size).filter(town => partition.region_of[town] == town)
  require found.size == partition.region_of.size
  require every region, balance in found {
    balance.kept == admissions(flows, partition.region_of, region, :kept)
      and balance.sent == admissions(flows, partition.region_of, region, :sent)
      and balance.received == admissions(flows, partition.region_of, region, :received)
  }

  claim ids.sum(id => found[id].kept) == found.sum(balance => balance.kept)
  claim ids.sum(id => found[id].sent) == found.sum(balance => balance.sent)
  claim ids.sum(id => found[id].received) == found.sum(balance => balance.received)

  prove every id, balance in found { partition.region_of[id] == id or balance == Balance {} }
}
