// The map of the state, divided one way.
import browser
import extra/zoomable { Zoom, Zoomable }
import ../atlas { Division }
import ../drawing/frame
import ../drawing/labels { labels_among, towns_named_by }
import ../drawing/marks { hospital_areas, hospital_radii }
import ../drawing/shapes
import ../made_up/state { towns }
import ../rules/study { Study }
import ../selection { Selection }
import ./land { Hatching, Labels, Land, TownNames }
import ./spotlight { Spotlight }
import ./traffic { Flows, Hospitals, SelectedFlows }

// `overlay` is another division, whose boundaries are drawn over this one.
pub view StateMap(
  division: Division,
  overlay: Division?,
  study: Study,
  selection: Selection?,
  on.select: Size,
) {
  var zoom = Zoom()

  // How many of the map's kilometers a pixel covers, before any zoom.
  var km_per_pixel = 1.0

  fn watch_size(box: HTMLElement) {
    ResizeObserver(_ => {
      @km_per_pixel = max(
        frame.width / F64(max(box.client_width, 1)),
        frame.height / F64(max(box.client_height, 1)),
      )
    }).observe(box)
  }

  // On a small map the words shrink a little, so that they leave some of it in sight.
  live pixel = min(@km_per_pixel, 1.7) / @zoom.scale
  live has_room_for_names = @pixel < 0.55
  live radii = hospital_radii(study, @zoom.scale)
  live pin = selection.map(it => marks.Pin { town: it.town, is_name_under: @has_room_for_names })
  live labels = labels_among(division, hospital_areas(@radii), @pin, @pixel)
  live labeled_towns = towns_named_by(@labels, division.scheme)

  <div class="frame" on.mount={watch_size(element)}>
    <Zoomable label="Map, {division.scheme.label}" zoom={edit @zoom} most={4.0} fills={true}>
      <svg class="map {division.scheme.name}" viewBox={frame.view_box} style.--px="{@pixel}px">
        <Hatching/>
        <path class="halo" d={shapes.state_outline}/>
        <Land division={division} selection={selection} on.select={on.select(value)}/>
        if overlay is some(other) {
          <path class="overlay" d={shapes.boundaries(other.regions.partition.region_of)}/>
        }
        if selection is some(chosen) {
          <SelectedFlows selection={chosen} zoom={@zoom.scale}/>
        } else {
          <Flows division={division} study={study} zoom={@zoom.scale}/>
        }
        <Hospitals radii={@radii} selection={selection} zoom={@zoom.scale}/>
        if @has_room_for_names {
          <TownNames already_named={@labeled_towns} size={@pixel}/>
        }
        <Labels labels={@labels} size={@pixel}/>
        if selection is some(chosen) {
          <Pin
            town={chosen.town}
            is_named={not @has_room_for_names and not @labeled_towns.has(chosen.town)}
            pixel={@pixel}
          />
          <g class="{chosen.lens.name}"><Spotlight pixel={@pixel}/></g>
        }
        <g class="scale" transform="translate(60 620)">
          <path d="M0 -4V0H100V-4"/>
          <text transform="translate(50 -6) scale({@pixel})">"100 km"</text>
        </g>
      </svg>
    </Zoomable>
  </div>
}

// Marks the town that the selection follows.
view Pin(town: Size, is_named: Bool, pixel: F64) {
  <g class="pin" transform="translate({towns[town].x} {towns[town].y}) scale({pixel})">
    <path d="M0 0C-2 -5 -6 -8 -6 -13A6 6 0 1 1 6 -13C6 -8 2 -5 0 0Z"/>
    if is_named { <text y="-23">{towns[town].name}</text> }
  </g>
}
