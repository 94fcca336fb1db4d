// Colors for the regions of a map.
import ../rules/regions { Regions }

// The style sheet has this many, named color-0 and so on.
const color_count = 12

// Returns each town's color, or none if its region treats nobody. A region takes its color from its
// hub, so that a city keeps one color from map to map. It gives way only to a neighbor that already
// has that color, and the cities choose first.
pub fn colors_of(regions: Regions) -> List<Int?> {
  var colors = List<Int?>.filled(regions.partition.region_of.size, none)
  for region in regions.all.filter(it => it.treats_anyone()).sorted_by(it => it.hub) {
    var taken = List<Int?>()
    for border in regions.partition.borders {
      if regions.partition.region_of[border.a] == region.id { taken.push(colors[border.b]) }
      if regions.partition.region_of[border.b] == region.id { taken.push(colors[border.a]) }
    }

    choices = List.filled_by(color_count, step => (region.hub + step) % color_count)
    color = choices.first_where(choice => not taken.has(choice)) else choices[0]
    for town in region.towns { colors[town] = color }
  }

  colors
}
