// A chart of ribbons from the official regions to those of another map, each as thick as the towns
// that the two share.
import ../made_up/state { towns }
import ../rules/regions { Region, Regions }
import ../rules/trade { overlaps }

pub const chart_height = 420.0

// The gaps between one side's regions take up this much in all.
const gaps = 70.0

pub data Block { region: Region, top: F64, height: F64 }
pub data Ribbon { from: Region, to: Region, towns: Size, left_top: F64, right_top: F64 }
pub data Chart { left: List<Block>, right: List<Block>, ribbons: List<Ribbon> }

pub fn chart_of(official: Regions, others: Regions) -> Chart {
  (left, right) = (stack(official), stack(others))
  var ribbons = List<Ribbon>()
  var right_tops = right.map(block => block.top)
  for from in left {
    shared = overlaps(from.region, others)
    var left_top = from.top
    for place, to in right {
      overlap = shared.first_where(it => it.other.id == to.region.id) else continue
      count = overlap.towns.size
      ribbons.push(Ribbon {
        from: from.region,
        to: to.region,
        towns: count,
        left_top,
        right_top: right_tops[place],
      })

      left_top += thickness(count)
      right_tops[place] += thickness(count)
    }
  }

  Chart { left, right, ribbons }
}

// Regions go from north to south, as on the maps, which also keeps most ribbons from crossing.
fn stack(regions: Regions) -> List<Block> {
  gap = gaps / F64(regions.all.size + 1)
  var blocks = List<Block>(), top = gap
  for region in regions.all.sorted_by(
    it => it.towns.sum(town => Int(towns[town].y)) / it.towns.size
  ) {
    blocks.push(Block { region, top, height: thickness(region.towns.size) })
    top += thickness(region.towns.size) + gap
  }

  blocks
}

fn thickness(town_count: Size) -> F64 { (chart_height - gaps) * F64(town_count) / F64(towns.size) }

pub fn Ribbon.path(self, left: F64, right: F64) -> Text {
  middle = (left + right) / 2.0
  (left_end, right_end) = (@left_top + thickness(@towns), @right_top + thickness(@towns))
  "M{left} {@left_top}C{middle} {@left_top} {middle} {@right_top} {right} {@right_top}"
    + "V{right_end}C{middle} {right_end} {middle} {left_end} {left} {left_end}Z"
}
