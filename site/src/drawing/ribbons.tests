import ../atlas { Comparison }
import ../made_up/admissions
import ../rules/care { Care }
import ../rules/merging { Goal }
import ../rules/study { Study }

test "the ribbons fill each region's block exactly, on both sides" {
  study = Study(towns, admissions.counts_in(2026), Care {})
  comparison =
    Comparison(2026, 70, study, atlas.merge(study, Goal { target: 70, most_towns: each(10, 125) }))
  chart = chart_of(comparison.official.regions, comparison.traveled.regions)
  for block in chart.left {
    ribbons = chart.ribbons.filter(ribbon => ribbon.from.id == block.region.id)
    expect fills(block, ribbons.map(ribbon => (ribbon.left_top, ribbon.towns)))
  }

  for block in chart.right {
    ribbons = chart.ribbons.filter(ribbon => ribbon.to.id == block.region.id)
    expect fills(block, ribbons.map(ribbon => (ribbon.right_top, ribbon.towns)))
  }
}

fn fills(block: Block, ends: [(F64, Size)]) -> Bool {
  var reached = block.top
  for (top, count) in ends {
    if not top.is_near(reached, 0.001) { return false }
    reached += 2.8 * F64(count)
  }

  reached.is_near(block.top + block.height, 0.001) and reached < chart_height
}
