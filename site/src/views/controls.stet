// The choices that the regions are drawn from.
import ../atlas { Division }
import ../drawing/shapes
import ../made_up/state { towns }
import ../rules/care { Care, Specialty, Urgency, specialty_choices }
import ../rules/counts { Count }
import ../rules/flows { Percent }
import ../rules/merging { Goal }
import ../rules/study { Study }

pub view SpecialtyPicker(
  edit specialty: Specialty?,
  urgency: Urgency?,
  counts: List<Count>,
  goal: Goal,
) {
  <fieldset class="specialties">
    <legend>"Specialty"</legend>
    <div>
      for i, choice in specialty_choices key i {
        <SpecialtyButton
          care={Care { specialty: choice, urgency }}
          counts={counts}
          goal={goal}
          is_chosen={@specialty == choice}
          on.choose={@specialty = choice}
        />
      }
    </div>
  </fieldset>
}

// Each button has a small map of the regions that it would give.
view SpecialtyButton(care: Care, counts: List<Count>, goal: Goal, is_chosen: Bool, on.choose) {
  live study = Study(towns, counts, care)
  live division = atlas.as_traveled(atlas.merge(@study, goal).outcome, @study, goal.target)
  live short = @division.regions.short_count()
  live label = care.specialty?.label else "All specialties"

  <button
    class="plain specialty"
    aria-label={@label}
    aria-pressed={is_chosen}
    on.click={on.choose()}
  >
    <Thumbnail division={@division}/>
    <span>
      {@label}
      <small>
        if @study.flows.is_empty() {
          "No admissions"
        } else {
          {@division.regions.all.size.with_noun("region", "regions")}
          if @short > 0 {
            <span class="missed" data-tip="{@short} below the target">" ▼ {@short}"</span>
          }
        }
      </small>
    </span>
  </button>
}

view Thumbnail(division: Division) {
  <svg class="thumbnail" viewBox="30 15 690 640" aria-hidden="true">
    for region in division.regions.all {
      <path
        class="color-{division.paint(region.hub)}"
        d={region.towns.map(town => shapes.plain_town_shapes[town]).join("")}
      />
    }
  </svg>
}

pub view UrgencyPicker(edit urgency: Urgency?) {
  <fieldset class="urgencies">
    <legend>"Urgency"</legend>
    <div class="segmented">
      <button aria-label="Any urgency" aria-pressed={@urgency is none} on.click={@urgency = none}>
        "Any"
      </button>
      for choice in Urgency.all {
        <button aria-pressed={@urgency == choice} on.click={@urgency = choice}>
          {choice.label}
        </button>
      }
    </div>
  </fieldset>
}

pub type Target = Percent where 30 <= it <= 100

// The most towns that a region may have. The slider's last stop stands for no limit.
pub type Limit = Size where 5 <= it <= no_limit

pub const no_limit = 65

pub view GoalSliders(edit target: Target, edit limit: Limit) {
  live limit_text = if @limit == no_limit { "None" } else { "{@limit} towns" }

  <div class="sliders">
    <label>
      <span>"Target" <output>"{@target}%"</output></span>
      <input type="range" aria-label="Target" min="30" max="100" value={edit @target}/>
      <small>"Residents treated in their own region"</small>
    </label>
    <label>
      <span>
        "Size limit"
        <output>{@limit_text}</output>
      </span>
      <input
        type="range"
        aria-label="Size limit"
        aria-valuetext={@limit_text}
        min="5"
        max={no_limit}
        value={edit @limit}
      />
      <small>"The most towns in one region"</small>
    </label>
  </div>
}

pub fn goal_of(target: Target, limit: Limit) -> Goal {
  Goal { target, most_towns: if limit == no_limit { towns.size } else { limit } }
}
