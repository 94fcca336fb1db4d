test "each official region is in one piece" {
  found = regions.regions().map(region => assigned[region].name)
  expect found.sorted() == OfficialRegion.all.map(region => region.name).sorted()
}

test "two towns are in one region of the map just when they have the same official region" {
  expect regions.borders == borders and regions.region_of.size == towns.size
  for a, region in assigned {
    for b, other in assigned {
      expect (regions.region_of[a] == regions.region_of[b]) == (region == other)
    }
  }
}
