test "each official region is in one piece" {
  found = regions.regions().map(region => assigned[region].name)
  expect found.sorted() == OfficialRegion.all.map(region => region.name).sorted()
}
