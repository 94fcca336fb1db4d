// The map of the state, divided one way.
import extra/zoomable { Zoom, Zoomable }
import ../atlas { Division }
import ../drawing/shapes
import ../made_up/state { towns }

pub view StateMap(division: Division, edit zoom: Zoom) {
  <Zoomable label="Map, {division.scheme.label}" zoom={edit @zoom} most={4.0} fills={true}>
    <svg class="map {division.scheme.name}" viewBox="10 5 730 660" style.--zoom={@zoom.scale}>
      <defs>
        <pattern
          id="hatch"
          width="6"
          height="6"
          patternUnits="userSpaceOnUse"
          patternTransform="rotate(45)"
        >
          <line x1="3" x2="3" y2="6"/>
        </pattern>
      </defs>
      <path class="halo" d={shapes.state_outline}/>
      <Land division={division}/>
      <path class="boundaries" d={shapes.boundaries(division.regions.partition.region_of)}/>
      <path class="coast" d={shapes.state_outline}/>
    </svg>
  </Zoomable>
}

view Land(division: Division) {
  <g>
    for number, town in towns key number {
      <path
        class="town color-{division.paint(number)}"
        d={shapes.town_shapes[number]}
        data-town={town.name}
        data-region={division.regions.of(number).name}
      />
    }
    for region in division.regions.all if region.is_short {
      <path
        class="short"
        d={region.towns.map(town => shapes.town_shapes[town]).join("")}
        data-region={region.name}
      />
    }
  </g>
}
