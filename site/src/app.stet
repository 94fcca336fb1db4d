// The dashboard. Its choices are kept in the address, so a link shows what its sender saw.
import ./atlas { Scheme }
import ./dataset
import ./made_up/state { towns }
import ./rules/care { Care, Specialty, Urgency }
import ./rules/study { Study }
import ./views/controls {
  GoalSliders, Limit, SpecialtyPicker, Target, UrgencyPicker, goal_of, no_limit,
}
import ./views/map { StateMap }
import ./views/masthead { Masthead }
import ./views/overview { Overview }
import ./views/stage { MapKey, MapSwitch }

view Page(
  edit year: Int? = none,
  edit specialty: Specialty? = none,
  edit urgency: Urgency? = none,
  edit target: Target = 70,
  edit limit: Limit = no_limit,
  edit scheme: Scheme = :traveled,
  edit overlay: Bool = false,
) at "/" {
  live shown_year = dataset.nearest_year(@year)
  live counts = dataset.counts_in(@shown_year)
  live goal = goal_of(@target, @limit)
  live study = Study(towns, @counts, Care { specialty: @specialty, urgency: @urgency })
  live merging = atlas.merge(@study, @goal)
  live traveled = atlas.as_traveled(@merging.outcome, @study, @target)
  live official = atlas.as_official(@study, @target)
  live division = if @scheme == :official { @official } else { @traveled }
  live other = if @scheme == :official { @traveled } else { @official }

  <Masthead year={@shown_year} on.year={@year = value}/>
  <main>
    <div class="workbench">
      <section class="controls" aria-label="Choices">
        <SpecialtyPicker
          specialty={edit @specialty}
          urgency={@urgency}
          counts={@counts}
          goal={@goal}
        />
        <UrgencyPicker urgency={edit @urgency}/>
        <GoalSliders target={edit @target} limit={edit @limit}/>
      </section>
      <section class="stage" aria-label="Maps">
        <div class="toolbar"><MapSwitch scheme={edit @scheme} overlay={edit @overlay}/></div>
        <StateMap
          division={@division}
          overlay={if @overlay { @other } else { none }}
          study={@study}
        />
        <MapKey overlay={if @overlay { @scheme.other() } else { none }}/>
      </section>
      <aside class="panel" aria-label="Details">
        <Overview
          traveled={@traveled}
          official={@official}
          study={@study}
          year={@shown_year}
          target={@target}
        />
      </aside>
    </div>
  </main>
}
