// The dashboard. Its choices are kept in the address, so a link shows what its sender saw.
import extra/zoomable/zoom { Zoom }
import ./atlas
import ./made_up/admissions
import ./made_up/state { towns }
import ./rules/care { Care, Specialty, Urgency }
import ./rules/study { Study }
import ./views/controls {
  GoalSliders, Limit, SpecialtyPicker, Target, UrgencyPicker, goal_of, no_limit,
}
import ./views/map { StateMap }

view Page(
  edit specialty: Specialty? = none,
  edit urgency: Urgency? = none,
  edit target: Target = 70,
  edit limit: Limit = no_limit,
) at "/" {
  var zoomed = Zoom()

  live counts = admissions.counts_in(admissions.last_year)
  live goal = goal_of(@target, @limit)
  live study = Study(towns, @counts, Care { specialty: @specialty, urgency: @urgency })
  live merging = atlas.merge(@study, @goal)
  live traveled = atlas.as_traveled(@merging.outcome, @study, @target)

  <header class="masthead">
    <hgroup>
      <h1>"Hospital Regions " <em>"as Traveled"</em></h1>
      <p>
        "Where the people of {state.name} really go for care. The state and its counts are made up."
      </p>
    </hgroup>
  </header>
  <main>
    <div class="workbench">
      <section class="controls" aria-label="Choices">
        <SpecialtyPicker
          specialty={edit @specialty}
          urgency={@urgency}
          counts={@counts}
          goal={@goal}
        />
        <UrgencyPicker urgency={edit @urgency}/>
        <GoalSliders target={edit @target} limit={edit @limit}/>
      </section>
      <section class="stage" aria-label="Maps">
        <div class="maps"><StateMap division={@traveled} zoom={edit @zoomed}/></div>
      </section>
    </div>
  </main>
}
