// One trip from a list, picked out on the map with the names of its towns.
import ../drawing/arcs { Arc }
import ../made_up/state { towns }
import ../rules/flows { Flow }
import ../words

// `nearer` is the hospital that it passed, if that's what the list is about.
pub data Trip { home: Size, hospital: Size, nearer: Size? = none }

var pointed_at: Trip? = none

// A row that's redrawn under the pointer never hears it leave, so the page calls this.
pub fn clear() { @pointed_at = none }

// A row of a list. Its trip shows on the map while it has the pointer or the focus.
pub view TripRow(trip: Trip, admissions: Int, children: view()) {
  <button
    class="plain trip"
    on.pointerenter={@pointed_at = trip}
    on.pointerleave={if not event.touch { @pointed_at = none }}
    on.focus={@pointed_at = trip}
    on.blur={@pointed_at = none}
  >
    <span class="line">
      <span>{words.trip(trip.home, trip.hospital)}</span><span>{admissions.with_commas()}</span>
    </span>
    children()
  </button>
}

// This goes in the map. `pixel` is how much of the map a pixel covers.
pub view Spotlight(pixel: F64) {
  trip = @pointed_at else return
  home = towns[trip.home]

  <g class="spotlight">
    <rect x="-2000" y="-2000" width="5000" height="5000"/>
    if trip.nearer is some(nearer) {
      <line x1={home.x} y1={home.y} x2={towns[nearer].x} y2={towns[nearer].y}/>
    }
    <path
      d={
        Arc {
          flow: Flow { home: trip.home, hospital: trip.hospital, admissions: 1 },
          width: 8.0 * pixel,
        }.path(1.0)
      }
    />
    for town in Set.of([trip.home, trip.hospital, trip.nearer else trip.home]) {
      <Marker town={town} trip={trip} pixel={pixel}/>
    }
  </g>
}

// A name goes on the side that's away from the next town, to keep the two apart.
view Marker(town: Size, trip: Trip, pixel: F64) {
  live neighbor = if town == trip.home {
    if trip.nearer is some(nearer) and nearer != town { nearer } else { trip.hospital }
  } else {
    trip.home
  }

  live is_above = towns[town].y < towns[@neighbor].y

  <g
    transform="translate({towns[town].x} {towns[town].y}) scale({pixel})"
    class.passed={trip.nearer == town}
  >
    <circle r="5"/>
    <text y={if @is_above { -11 } else { 20 }}>
      {towns[town].name}
    </text>
  </g>
}
