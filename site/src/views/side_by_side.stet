// Two maps next to each other, with ribbons that follow the towns from one to the other.
import unicode
import ../atlas { Comparison, Division, Scheme }
import ../drawing/frame
import ../drawing/labels { labels_among }
import ../drawing/ribbons { Block, chart_height, chart_of }
import ../made_up/state { towns }
import ../rules/trade { towns_led_from_outside }
import ./land { Labels, Land }

const label_size = 1.65
const ribbons_start = 112.0
const ribbons_end = 288.0

// Only a draft's names can be longer. The ribbons' tooltips have them in full.
const longest_post = 20

// `scheme` is the map that's set beside the official one.
pub view SideBySide(comparison: Comparison, scheme: Scheme, on.select: (Scheme, Size)) {
  live other = comparison.by(scheme)
  live strays = towns_led_from_outside(@other.regions, comparison.official.regions)

  <section class="sheet side-by-side">
    <header>
      <p class="eyebrow">{comparison.title()}</p>
      <h2>"From the official map to the {scheme.name} one"</h2>
      <p class="strays">
        "For {@strays} of the {towns.size} towns, the main hospital of their {scheme.name} region is outside their official region."
      </p>
    </header>
    <div class="figures">
      <SmallMap division={comparison.official} on.select={on.select((:official, value))}/>
      <Ribbons official={comparison.official} other={@other}/>
      <SmallMap division={@other} on.select={on.select((scheme, value))}/>
    </div>
  </section>
}

view SmallMap(division: Division, on.select: Size) {
  live regions = division.regions

  <figure class="small-{division.scheme.name}">
    <svg viewBox={frame.view_box} role="img" aria-label="Small map, {division.scheme.label}">
      <Land division={division} selection={none} on.select={on.select(value)}/>
      <Labels labels={labels_among(division, [], none, label_size)} size={label_size}/>
    </svg>
    <figcaption>
      <strong>"{division.scheme.label}: "</strong>
      "{@regions.all.size.with_noun("region", "regions")}, {@regions.short_count()} below the target"
    </figcaption>
  </figure>
}

view Ribbons(official: Division, other: Division) {
  live chart = chart_of(official.regions, other.regions)

  <figure>
    <svg
      class="ribbons"
      viewBox="0 0 420 {chart_height}"
      role="img"
      aria-label="The towns that each pair of regions shares"
    >
      for ribbon in @chart.ribbons key (ribbon.from.id, ribbon.to.id) {
        <path
          class="ribbon color-{other.paint(ribbon.to.hub)}"
          d={ribbon.path(ribbons_start, ribbons_end)}
          data-tip="{ribbon.towns.with_noun("town", "towns")} of {ribbon.from.name} in {ribbon.to.name}"
        />
      }
      for block in @chart.left key block.region.id {
        <Post block={block} division={official}/>
      }
      for block in @chart.right key block.region.id {
        <Post block={block} division={other}/>
      }
    </svg>
    <figcaption>"A thicker ribbon carries more towns."</figcaption>
  </figure>
}

// The end of one region's ribbons, with its name if there's room.
view Post(block: Block, division: Division) {
  live is_left = division.scheme == :official

  <g class="post color-{division.paint(block.region.hub)}" class.missed={block.region.is_short}>
    <rect
      x={if @is_left { ribbons_start - 8.0 } else { ribbons_end }}
      y={block.top}
      width="8"
      height={block.height}
    />
    if block.height >= 8.0 {
      <text
        x={if @is_left { ribbons_start - 13.0 } else { ribbons_end + 13.0 }}
        y={block.top + block.height / 2.0}
        text-anchor={if @is_left { "end" } else { "start" }}
      >
        if block.region.is_short { "▼ " }
        {unicode.truncate(block.region.name, longest_post)}
      </text>
    }
  </g>
}
