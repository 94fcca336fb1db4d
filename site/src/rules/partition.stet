// A division of the state into regions. Towns are known by their numbers, and each region is known
// by the number of one of its own towns.
import ./town { town_numbers }

// Two towns that touch.
pub data Border { a: Size, b: Size }

// Whether a fence runs along none of the borders inside a region. `side` says which side of the
// fence each town is on.
spec fn cuts_no_inner_border(side: [Bool], borders: [Border], region_of: [Size]) -> Bool {
  every border in borders {
    if region_of.get(border.a) == region_of.get(border.b) {
      side.get(border.a) == side.get(border.b)
    }
  }
}

// Only `new` and `join` can make or change one, so these rules hold for the official regions, the
// traveled ones, every step of the merging and any draft.
pub type Partition { pub readonly borders: List<Border>, pub readonly region_of: List<Size> }
  claim every border in @borders { border.a < @region_of.size and border.b < @region_of.size }
  // Each town is in exactly one region.
  claim every region in @region_of { region < @region_of.size and @region_of[region] == region }
  // Each region is connected: no fence can split it without cutting a border between two of its
  // own towns.
  claim every side: List<Bool> {
    if cuts_no_inner_border(side, @borders, @region_of) {
      every town in 0..@region_of.size { side.get(town) == side.get(@region_of[town]) }
    }
  }

pub spec fn region_count(region_of: [Size]) -> Int {
  range_list(0, region_of.size).count(town => region_of[town] == town)
}

// Every town starts as a region of its own.
pub fn Partition.new(town_count: Size, borders: [Border]) -> Partition {
  require every border in borders { border.a < town_count and border.b < town_count }
  claim result.borders == borders and result.region_of.size == town_count
  claim every town in 0..town_count { result.region_of[town] == town }
  claim region_count(result.region_of) == town_count

  Partition { borders, region_of: town_numbers(town_count) }
}

// Merges the regions on the two sides of a border. The result goes by the number of the region that
// `joined` was in.
pub fn Partition.join(edit self, joining: Size, joined: Size) {
  require @touch(joining, joined)
  claim @borders == old @borders and @region_of.size == old @region_of.size
  claim every town in 0..@region_of.size {
    was = (old @region_of)[town]
    @region_of[town]
      == if was == (old @region_of)[joining] { (old @region_of)[joined] } else { was }
  }

  claim region_count(@region_of)
    == region_count(old @region_of) - Int((old @region_of)[joining] != (old @region_of)[joined])

  (leaving, staying) = (@region_of[joining], @region_of[joined])
  spec before = @region_of
  @region_of = @region_of.map(region => if region == leaving { staying } else { region })
  proof count_differs_at(
    range_list(0, before.size),
    leaving,
    town => before[town] == town,
    town => @region_of[town] == town,
  )
}

// Whether the towns that have the same label are in one piece: a fence that parts two of them has
// to cut a border between towns whose labels are the same.
pub spec fn are_joined_up<L: Equal>(borders: [Border], labels: [L]) -> Bool {
  every side: List<Bool> {
    if every border in borders {
      labels.get(border.a) != labels.get(border.b) or side.get(border.a) == side.get(border.b)
    } {
      every a, label in labels {
        every b, other in labels { label != other or side.get(a) == side.get(b) }
      }
    }
  }
}

// Towns with the same label are in one piece exactly when `pieces_of` puts them together.
pub proof fn pieces_show_if_joined_up<L: Equal>(pieces: Partition, labels: [L]) {
  require pieces.region_of.size == labels.size
  require every town, piece in pieces.region_of { labels[piece] == labels[town] }
  require every border in pieces.borders {
    labels[border.a] != labels[border.b] or pieces.region_of[border.a] == pieces.region_of[border.b]
  }

  claim are_joined_up(pieces.borders, labels) == every a, label in labels {
    every b, other in labels { label != other or pieces.region_of[a] == pieces.region_of[b] }
  }

  // The fence to try is the one round a piece.
  prove every a in 0..labels.size {
    every b in 0..labels.size {
      if are_joined_up(pieces.borders, labels) and labels[a] == labels[b] {
        pieces.region_of[a] == pieces.region_of[b]
      }
    }
  } by {
    fence_parts_none(
      pieces.borders,
      labels,
      pieces.region_of.map(piece => piece == pieces.region_of[a]),
      a,
      b,
    )
  }
}

pub proof fn fence_parts_none<L: Equal>(
  borders: [Border],
  labels: [L],
  side: [Bool],
  a: Size,
  b: Size,
) {
  claim if are_joined_up(borders, labels)
      and a < labels.size
      and b < labels.size
      and labels[a] == labels[b]
      and every border in borders {
        labels.get(border.a) != labels.get(border.b) or side.get(border.a) == side.get(border.b)
      } {
    side.get(a) == side.get(b)
  }
}

// Groups the towns that have the same label, as far as they reach each other without leaving it.
pub fn pieces_of<L: Equal>(borders: [Border], labels: [L]) -> Partition {
  require every border in borders { border.a < labels.size and border.b < labels.size }
  claim result.borders == borders and result.region_of.size == labels.size
  claim every town, piece in result.region_of { labels[piece] == labels[town] }
  claim every border in borders {
    labels[border.a] != labels[border.b] or result.region_of[border.a] == result.region_of[border.b]
  }

  var partition = Partition(labels.size, borders)
  for border in borders {
    if labels[border.a] == labels[border.b] { partition.join(border.a, border.b) }
  }

  partition
}

pub fn Partition.touch(self, a: Size, b: Size) -> Bool {
  claim result == any border in @borders {
    (border.a == a and border.b == b) or (border.a == b and border.b == a)
  }

  @borders.any(border => border == Border { a, b } or border == Border { a: b, b: a })
}

// Returns the regions that border any of these towns, and have none of them.
pub fn Partition.regions_beside(self, towns: [Size]) -> List<Size> {
  claim every region: Size {
    result.has(region)
      == (not towns.any(town => @region_of.get(town) == region) and any border in @borders {
        (towns.has(border.a) and @region_of[border.b] == region)
          or (towns.has(border.b) and @region_of[border.a] == region)
      })
  }

  var found = List<Size>()
  for border in @borders {
    if towns.has(border.a) { found.push_unique(@region_of[border.b]) }
    if towns.has(border.b) { found.push_unique(@region_of[border.a]) }
  }

  found.filter(region => not towns.any(town => @region_of.get(town) == region))
}

pub fn Partition.regions(self) -> List<Size> {
  claim result == range_list(0, @region_of.size).filter(town => @region_of[town] == town)

  claim result.size == region_count(@region_of)

  // Every town's region is listed, just once, and no region is empty.
  claim every region in @region_of { result.has(region) }
  claim result.all_distinct(region => region)
  claim every region in result { @region_of.get(region) == region }

  var regions = List<Size>()
  for town, region in @region_of {
    invariant every earlier in 0..town { @region_of[earlier] != earlier or regions.has(earlier) }

    if region == town { regions.push(region) }
  }

  regions
}

pub fn Partition.towns_in(self, region: Size) -> List<Size> {
  claim every town: Size { result.has(town) == (@region_of.get(town) == region) }
  claim result.all_distinct(town => town)

  var towns = List<Size>()
  for town, its_region in @region_of {
    if its_region == region { towns.push(town) }
  }

  towns
}

// Returns how many towns each region has, at the region's number.
pub fn Partition.sizes(self) -> List<Size> {
  claim result.size == @region_of.size
  claim every region, size in result { size == @region_of.count(other => other == region) }

  var sizes = List.filled(@region_of.size, Size(0))
  for region in @region_of { sizes[region] += 1 }
  sizes
}
