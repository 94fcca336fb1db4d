// The layers of the map that show hospitals and the trips to them.
import ../atlas { Division }
import ../drawing/arcs { arcs_of, largest_trip }
import ../made_up/state { towns }
import ../rules/counts { flows_of }
import ../rules/study { Study }
import ../selection { Selection }
import ../words

pub view Flows(division: Division, study: Study, zoom: F64) {
  live drawn = arcs_of(study.flows, largest_trip(study.flows))

  <g class="flows">
    for arc in @drawn key (arc.flow.home, arc.flow.hospital) {
      <path
        class={
          if division.regions.are_together(arc.flow.home, arc.flow.hospital) {
            "inside"
          } else {
            "crossing"
          }
        }
        d={arc.path(zoom)}
        data-trip={words.trip(arc.flow.home, arc.flow.hospital)}
      />
    }
  </g>
}

pub view SelectedFlows(selection: Selection, zoom: F64) {
  live flows = flows_of(selection.trips)

  <g class="flows {selection.lens.name}">
    for arc in arcs_of(@flows, largest_trip(@flows)) key (arc.flow.home, arc.flow.hospital) {
      <path
        class="chosen"
        d={arc.path(zoom)}
        data-trip={words.trip(arc.flow.home, arc.flow.hospital)}
      />
    }
  </g>
}

fn passed_hospitals(selection: Selection?) -> List<Size> {
  if selection is not some(chosen) or chosen.lens != :bypasses { return [] }
  chosen.detours.map(detour => detour.nearer)
}

// A town whose hospital has no radius is drawn as a plain town.
pub view Hospitals(radii: List<F64?>, selection: Selection?, zoom: F64) {
  live passed = passed_hospitals(selection)

  <g class="seats">
    for number, town in towns key number {
      if radii[number] is some(radius) {
        arm = radius * 0.55
        <g class="hospital" transform="translate({town.x} {town.y})" data-hospital={town.name}>
          if @passed.has(number) {
            <circle class="ring bypasses" r={radius + 3.0 / zoom.sqrt()}/>
          }
          <circle class="disc" r={radius}/>
          <path d="M{-arm} 0H{arm}M0 {-arm}V{arm}" stroke-width={radius * 0.36}/>
        </g>
      } else {
        <circle class="seat" cx={town.x} cy={town.y} r={1.3 / zoom.sqrt()}/>
      }
    }
  </g>
}
