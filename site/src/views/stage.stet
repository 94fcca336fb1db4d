// What goes around the map: the switch between the two, and the key.
import ../atlas { Scheme }
import ../drawing/arcs { most_arcs }
import ../selection { Lens }

pub view MapSwitch(edit scheme: Scheme, edit overlay: Bool) {
  <div class="segmented" role="group" aria-label="Map">
    for choice in Scheme.all {
      <button aria-pressed={@scheme == choice} on.click={@scheme = choice}>{choice.label}</button>
    }
  </div>
  <label class="overlay-switch">
    <input type="checkbox" role="switch" checked={edit @overlay}/>
    "Overlay {@scheme.other().name} lines"
  </label>
}

pub view MapKey(lens: Lens?, overlay: Scheme?) {
  <ul class="key" aria-label="Key">
    match lens {
      none => {
        <li><i class="streak inside"></i>"Trip within a region"</li>
        <li><i class="streak crossing"></i>"Trip across a boundary"</li>
      }
      some(:imports) => <li><i class="streak imports"></i>"Trip into the region"</li>
      some(:sends) => <li><i class="streak sends"></i>"Trip out of the region"</li>
      some(:bypasses) => {
        <li><i class="streak bypasses"></i>"Trip past a nearer hospital"</li>
        <li><i class="ring bypasses"></i>"Hospital passed"</li>
      }
    }
    <li><i class="cross">"+"</i>"Hospital with this care"</li>
    <li><i class="hatched"></i>"Below the target"</li>
    if overlay is some(scheme) { <li><i class="dashed"></i>"Boundary, {scheme.name}"</li> }
    <li class="muted">
      "Trips widen toward the hospital. Up to {most_arcs} of the largest are drawn."
    </li>
  </ul>
}
