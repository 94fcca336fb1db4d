// The dashboard. Its choices are kept in the address, so a link shows what its sender saw.
import extra/zoomable/zoom { Zoom }
import ./atlas
import ./dataset
import ./made_up/state { towns }
import ./rules/care { Care, Specialty, Urgency }
import ./rules/study { Study }
import ./views/controls {
  GoalSliders, Limit, SpecialtyPicker, Target, UrgencyPicker, goal_of, no_limit,
}
import ./views/map { StateMap }
import ./views/masthead { Masthead }

view Page(
  edit year: Int? = none,
  edit specialty: Specialty? = none,
  edit urgency: Urgency? = none,
  edit target: Target = 70,
  edit limit: Limit = no_limit,
) at "/" {
  var zoomed = Zoom()

  live shown_year = dataset.nearest_year(@year)
  live counts = dataset.counts_in(@shown_year)
  live goal = goal_of(@target, @limit)
  live study = Study(towns, @counts, Care { specialty: @specialty, urgency: @urgency })
  live merging = atlas.merge(@study, @goal)
  live traveled = atlas.as_traveled(@merging.outcome, @study, @target)

  <Masthead year={@shown_year} on.year={@year = value}/>
  <main>
    <div class="workbench">
      <section class="controls" aria-label="Choices">
        <SpecialtyPicker
          specialty={edit @specialty}
          urgency={@urgency}
          counts={@counts}
          goal={@goal}
        />
        <UrgencyPicker urgency={edit @urgency}/>
        <GoalSliders target={edit @target} limit={edit @limit}/>
      </section>
      <section class="stage" aria-label="Maps">
        <div class="maps"><StateMap division={@traveled} study={@study} zoom={edit @zoomed}/></div>
      </section>
    </div>
  </main>
}
