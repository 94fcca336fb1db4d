// The map of the state, divided one way.
import browser
import extra/zoomable { Zoom, Zoomable }
import ../atlas { Division }
import ../drawing/arcs { arcs_of, largest_trip }
import ../drawing/labels { labels_of }
import ../drawing/shapes
import ../made_up/state { towns }
import ../rules/counts { flows_of }
import ../rules/regions { treated_in_each }
import ../rules/study { Study }
import ../selection { Selection }
import ../words
import ./spotlight { Spotlight }

// `overlay` is another division, whose boundaries are drawn over this one.
pub view StateMap(
  division: Division,
  overlay: Division?,
  study: Study,
  selection: Selection?,
  on.select: Size,
) {
  var zoom = Zoom()

  // How many of the map's kilometers a pixel covers, before any zoom.
  var km_per_pixel = 1.0

  fn watch_size(frame: HTMLElement) {
    ResizeObserver(_ => {
      @km_per_pixel =
        max(730.0 / F64(max(frame.client_width, 1)), 660.0 / F64(max(frame.client_height, 1)))
    }).observe(frame)
  }

  // On a small map the words shrink a little, so that they leave some of it in sight.
  live pixel = min(@km_per_pixel, 1.7) / @zoom.scale

  <div class="frame" on.mount={watch_size(element)}>
    <Zoomable label="Map, {division.scheme.label}" zoom={edit @zoom} most={4.0} fills={true}>
      <svg class="map {division.scheme.name}" viewBox="10 5 730 660" style.--px="{@pixel}px">
        <defs>
          <pattern
            id="hatch"
            width="6"
            height="6"
            patternUnits="userSpaceOnUse"
            patternTransform="rotate(45)"
          >
            <line x1="3" x2="3" y2="6"/>
          </pattern>
        </defs>
        <path class="halo" d={shapes.state_outline}/>
        <Land division={division} selection={selection} on.select={on.select(value)}/>
        if overlay is some(other) {
          <path class="overlay" d={shapes.boundaries(other.regions.partition.region_of)}/>
        }
        if selection is some(chosen) {
          <SelectedFlows selection={chosen} zoom={@zoom.scale}/>
        } else {
          <Flows division={division} study={study} zoom={@zoom.scale}/>
        }
        <Hospitals study={study} passed={passed_hospitals(selection)} zoom={@zoom.scale}/>
        <Labels division={division} size={@pixel}/>
        if selection is some(chosen) {
          <Pin
            town={chosen.town}
            is_named={chosen.town != chosen.region.hub or division.scheme == :official}
            pixel={@pixel}
          />
          <g class="{chosen.lens.name}"><Spotlight pixel={@pixel}/></g>
        }
        <g class="scale" transform="translate(60 620)">
          <path d="M0 -4V0H100V-4"/>
          <text transform="translate(50 -6) scale({@pixel})">"100 km"</text>
        </g>
      </svg>
    </Zoomable>
  </div>
}

// The towns are only for the pointer. The keyboard reaches each region through the panel's lists.
view Land(division: Division, selection: Selection?, on.select: Size) {
  <g>
    for number, town in towns key number {
      <path
        class="town color-{division.paint(number)}"
        class.faded={selection is some(chosen) and not chosen.region.towns.has(number)}
        role="presentation"
        on.click={on.select(number)}
        data-tip={words.about_town(town, division.regions.of(number))}
        d={shapes.town_shapes[number]}
        data-town={town.name}
        data-region={division.regions.of(number).name}
      />
    }
    for region in division.regions.all if region.is_short {
      <path
        class="short"
        d={region.towns.map(town => shapes.town_shapes[town]).join("")}
        data-region={region.name}
      />
    }
    <path class="boundaries" d={shapes.boundaries(division.regions.partition.region_of)}/>
    <path class="coast" d={shapes.state_outline}/>
    if selection is some(chosen) {
      <path
        class="selected"
        d={shapes.outline(division.regions.partition.region_of, chosen.region.id)}
      />
    }
  </g>
}

view Flows(division: Division, study: Study, zoom: F64) {
  live drawn = arcs_of(study.flows, largest_trip(study.flows))

  <g class="flows">
    for arc in @drawn key (arc.flow.home, arc.flow.hospital) {
      <path
        class={
          if division.regions.are_together(arc.flow.home, arc.flow.hospital) {
            "inside"
          } else {
            "crossing"
          }
        }
        d={arc.path(zoom)}
        data-trip={words.trip(arc.flow.home, arc.flow.hospital)}
      />
    }
  </g>
}

view SelectedFlows(selection: Selection, zoom: F64) {
  live flows = flows_of(selection.trips)

  <g class="flows {selection.lens.name}">
    for arc in arcs_of(@flows, largest_trip(@flows)) key (arc.flow.home, arc.flow.hospital) {
      <path
        class="chosen"
        d={arc.path(zoom)}
        data-trip={words.trip(arc.flow.home, arc.flow.hospital)}
      />
    }
  </g>
}

fn passed_hospitals(selection: Selection?) -> List<Size> {
  if selection is not some(chosen) or chosen.lens != :bypasses { return [] }
  chosen.detours.map(detour => detour.nearer)
}

// A hospital grows with the admissions that it takes. One that offers none of the chosen care
// is drawn as a plain town.
view Hospitals(study: Study, passed: List<Size>, zoom: F64) {
  live treated = treated_in_each(towns.size, study)
  live most = F64(max(@treated.max() else 1, 1))

  <g class="seats">
    for number, town in towns key number {
      if town.offers.any(specialty => (study.care.specialty else specialty) == specialty) {
        radius = (3.2 + 8.0 * (F64(@treated[number]) / @most).sqrt()) / zoom.sqrt()
        arm = radius * 0.55
        <g class="hospital" transform="translate({town.x} {town.y})" data-hospital={town.name}>
          if passed.has(number) {
            <circle class="ring bypasses" r={radius + 3.0 / zoom.sqrt()}/>
          }
          <circle class="disc" r={radius}/>
          <path d="M{-arm} 0H{arm}M0 {-arm}V{arm}" stroke-width={radius * 0.36}/>
        </g>
      } else {
        <circle class="seat" cx={town.x} cy={town.y} r={1.3 / zoom.sqrt()}/>
      }
    }
  </g>
}

view Labels(division: Division, size: F64) {
  <g class="labels">
    for label in labels_of(division, size) key label.region.id {
      <text
        transform="translate({label.at.x} {label.at.y}) scale({size})"
        class.missed={label.region.is_short}
      >
        <tspan>{label.region.name}</tspan>
        <tspan class="share" x="0" y="14">
          if label.region.is_short { "▼ " }
          {words.kept_share(label.region.balance)}
        </tspan>
      </text>
    }
  </g>
}

// Marks the town that the selection follows. A traveled region's hub is already named by its label.
view Pin(town: Size, is_named: Bool, pixel: F64) {
  <g class="pin" transform="translate({towns[town].x} {towns[town].y}) scale({pixel})">
    <path d="M0 0C-2 -5 -6 -8 -6 -13A6 6 0 1 1 6 -13C6 -8 2 -5 0 0Z"/>
    if is_named { <text y="-23">{towns[town].name}</text> }
  </g>
}
