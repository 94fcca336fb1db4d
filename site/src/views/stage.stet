// The map, with the controls above it and the key below.
import ../atlas { Comparison, Scheme }
import ../drafts
import ../drawing/arcs { most_arcs }
import ../rules/merging { Merging }
import ../selection { Lens, Selection }
import ./map { StateMap }
import ./replay { ReplayBar, playback }
import ./town_search { TownSearch }

pub view Stage(
  comparison: Comparison,
  merging: Merging,
  selection: Selection?,
  scheme: Scheme,
  edit overlay: Bool,
  on.scheme: Scheme,
  on.select: Size,
  on.follow,
  on.escape,
) {
  live replay = playback(merging, comparison)

  // The panel tells of the finished regions, so nothing is selected on a map that's partway there.
  live shown_selection = if @replay.division is none { selection } else { none }
  live overlaid: Scheme? = if @overlay { scheme.other() } else { none }

  task end_replay {
    restart on scheme, selection

    @replay.finish()
  }

  fn select(town: Size) {
    @replay.finish()
    on.select(town)
  }

  <section class="stage" aria-label="Map">
    <div class="toolbar">
      <MapSwitch
        choices={comparison.schemes()}
        scheme={scheme}
        overlay={edit @overlay}
        on.choose={on.scheme(value)}
      />
      <div class="search"><TownSearch on.pick={select(value)} on.escape={on.escape()}/></div>
    </div>
    <StateMap
      division={@replay.division else comparison.by(scheme)}
      overlay={@overlaid.map(other => copy comparison.by(other))}
      study={comparison.study}
      selection={@shown_selection}
      on.select={select(value)}
    />
    <MapKey lens={@shown_selection?.lens} overlay={@overlaid}/>
    match scheme {
      :traveled => <ReplayBar replay={@replay}/>
      :official => <p class="fixed">
        "The official regions are the same for every kind of care, and beds are allocated by them."
      </p>
      :draft => <div class="fixed drafting">
        <button on.click={on.follow()}>"Follow the patients"</button>
        <p>
          <strong role="status">{drafts.news}</strong>
          " Select a town to edit the draft. The choices change its figures, and never its regions."
        </p>
      </div>
    }
  </section>
}

view MapSwitch(choices: List<Scheme>, scheme: Scheme, edit overlay: Bool, on.choose: Scheme) {
  <div class="segmented" role="group" aria-label="Map">
    for choice in choices {
      <button id="map-{choice.name}" aria-pressed={scheme == choice} on.click={on.choose(choice)}>
        {choice.label}
      </button>
    }
  </div>
  <label class="overlay-switch">
    <input type="checkbox" role="switch" checked={edit @overlay}/>
    "Overlay {scheme.other().name} lines"
  </label>
}

view MapKey(lens: Lens?, overlay: Scheme?) {
  <ul class="key" aria-label="Key">
    match lens {
      none => {
        <li><i class="streak inside"></i>"Trip within a region"</li>
        <li><i class="streak crossing"></i>"Trip across a boundary"</li>
      }
      some(:imports) => <li><i class="streak imports"></i>"Trip into the region"</li>
      some(:sends) => <li><i class="streak sends"></i>"Trip out of the region"</li>
      some(:bypasses) => {
        <li><i class="streak bypasses"></i>"Trip past a nearer hospital"</li>
        <li><i class="ring bypasses"></i>"Hospital passed"</li>
      }
    }
    <li><i class="cross">"+"</i>"Hospital with this care"</li>
    <li><i class="hatched"></i>"Below the target"</li>
    <li><i class="swatch color--1"></i>"Treats nobody"</li>
    if overlay is some(scheme) { <li><i class="dashed"></i>"Boundary, {scheme.name}"</li> }
    <li class="muted">
      "Trips widen toward the hospital. Up to {most_arcs} of the largest are drawn."
    </li>
  </ul>
}
