// The layers of a map that show its regions.
import ../atlas { Division }
import ../drawing/labels { Label }
import ../drawing/shapes
import ../made_up/state { towns }
import ../selection { Selection }
import ../words

// The towns are only for the pointer. The keyboard reaches each region through the panel's lists.
pub view Land(division: Division, selection: Selection?, on.select: Size) {
  <g>
    for number, town in towns key number {
      <path
        class="town color-{division.paint(number)}"
        class.faded={selection is some(chosen) and not chosen.region.towns.has(number)}
        role="presentation"
        on.click={on.select(number)}
        data-tip={words.about_town(town, division.regions.of(number))}
        d={shapes.town_shapes[number]}
        data-town={town.name}
        data-region={division.regions.of(number).name}
      />
    }
    for region in division.regions.all if region.is_short {
      <path
        class="short"
        d={region.towns.map(town => shapes.town_shapes[town]).join("")}
        data-region={region.name}
      />
    }
    <path class="boundaries" d={shapes.boundaries(division.regions.partition.region_of)}/>
    <path class="coast" d={shapes.state_outline}/>
    if selection is some(chosen) {
      <path
        class="selected"
        d={shapes.outline(division.regions.partition.region_of, chosen.region.id)}
      />
    }
  </g>
}

pub view Labels(labels: List<Label>, size: F64) {
  <g class="labels">
    for label in labels key label.region.id {
      <text
        transform="translate({label.spot.at.x} {label.spot.at.y}) scale({size})"
        class.missed={label.region.is_short}
      >
        <tspan>{label.region.name}</tspan>
        <tspan class="share" x="0" y="14">
          {words.marked_share(label.region.balance, label.region.is_short)}
        </tspan>
      </text>
    }
  </g>
}

// The pattern that marks a region below the target. One copy serves every map on the page.
pub view Hatching() {
  <defs>
    <pattern
      id="hatch"
      width="6"
      height="6"
      patternUnits="userSpaceOnUse"
      patternTransform="rotate(45)"
    >
      <line x1="3" x2="3" y2="6"/>
    </pattern>
  </defs>
}

pub view TownNames(already_named: List<Size>, size: F64) {
  <g class="town-names">
    for number, town in towns key number {
      if already_named.all(other => other != number) {
        <text
          transform="translate({town.x} {town.y}) scale({size})"
          y={if town.has_hospital() { 18 } else { 13 }}
        >
          {town.name}
        </text>
      }
    }
  </g>
}
