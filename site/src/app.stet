// The dashboard. Its choices are kept in the address, so a link shows what its sender saw.
import browser
import extra/data_table { Query }
import widgets/tooltips { Tooltips }
import ./atlas { Comparison, Scheme }
import ./dataset
import ./drafts
import ./made_up/state { towns }
import ./rules/care { Care, Specialty, Urgency }
import ./rules/study { Study }
import ./selection { Lens, Selection }
import ./views/controls {
  GoalSliders, Limit, SpecialtyPicker, Target, UrgencyPicker, goal_of, no_limit,
}
import ./views/draft_bar { DraftButtons }
import ./views/masthead { Masthead }
import ./views/method { Method }
import ./views/moved_towns { MovedTowns }
import ./views/notices { DamagedLink, MissingCounts }
import ./views/overview { Overview }
import ./views/region_panel { RegionPanel }
import ./views/scorecard { Scorecard }
import ./views/side_by_side { SideBySide }
import ./views/spotlight
import ./views/stage { Stage }
import ./views/tables { Sheet, Tables }

view Page(
  edit year: Int? = none,
  edit specialty: Specialty? = none,
  edit urgency: Urgency? = none,
  edit target: Target = 70,
  edit limit: Limit = no_limit,
  edit scheme: Scheme = :traveled,
  edit overlay: Bool = false,
  edit town: Text = "",
  edit lens: Lens = :sends,
  edit sheet: Sheet = :official,
  edit opened: Bool = false,
) at "/" {
  var bypass_query = Query {}

  live shown_year = dataset.nearest_year(@year)
  live counts = dataset.counts_in(@shown_year)
  live goal = goal_of(@target, @limit)
  live study = Study(towns, @counts, Care { specialty: @specialty, urgency: @urgency })
  live merging = atlas.merge(@study, @goal)
  live comparison = Comparison(@shown_year, @target, @study, @merging, drafts.current)
  live shown_scheme = if @comparison.has(@scheme) { @scheme } else { Scheme.traveled }
  live selection = towns
    .find_where(it => it.name == @town)
    .map(number => Selection(number, @lens, @comparison, @shown_scheme))

  task clear_spotlight {
    restart on @selection

    spotlight.clear()
  }

  // The address can't hold opened counts, so it says that the view is of some. That includes an
  // earlier address that Back returns to.
  task mark_address {
    restart on dataset.file_name, @opened

    if dataset.file_name is not none { @opened = true }
  }

  fn use_made_up_counts() {
    dataset.close()
    @opened = false
  }

  fn select(chosen_scheme: Scheme, number: Size) {
    (@scheme, @town) = (chosen_scheme, copy towns[number].name)
    Window.scroll("details", 0, 0)
  }

  // This is for a region that's chosen where the top of its details may be out of sight.
  fn reveal_region(chosen_scheme: Scheme, number: Size) {
    select(chosen_scheme, number)
    Window.scroll_into_view("details")
  }

  fn start_draft() {
    drafts.replace(
      @comparison.by(@shown_scheme).to_draft(),
      "Started from the {@shown_scheme.name} map.",
    )
    @scheme = :draft
    Window.focus("map-draft")
  }

  fn follow_patients() {
    drafts.follow(@study)
    Window.scroll("details", 0, 0)
  }

  fn undo() {
    drafts.undo()
    if drafts.current is not none {
      @scheme = :draft
    } else if @scheme == :draft {
      @scheme = :traveled
    }

    if not drafts.can_undo { Window.focus("map-{@scheme.name}") }
  }

  fn dismiss_damage() {
    drafts.drop_damaged()
    @scheme = @shown_scheme
  }

  fn list_bypasses() {
    (@sheet, @bypass_query) = (:bypasses, Query {})
    Window.focus("tables")
    Window.scroll_to("tables")
  }

  fn escape() {
    if not has_open_menu() { @town = "" }
  }

  <div on.keydown.escape={if not event.in_text_field { escape() }}>
    <Masthead year={@shown_year} on.year={@year = value} on.use_made_up={use_made_up_counts()}>
      <DraftButtons
        can_start={@shown_scheme != :draft}
        on.start={start_draft()}
        on.open={@scheme = :draft}
        on.undo={undo()}
      />
    </Masthead>
    if @opened and dataset.file_name is none {
      <MissingCounts on.dismiss={use_made_up_counts()}/>
    }
    // A link that asks for the draft and has none has lost its end.
    if drafts.is_damaged or @scheme != @shown_scheme {
      <DamagedLink on.dismiss={dismiss_damage()}/>
    }
    <main>
      <div class="workbench">
        <section class="controls" aria-label="Choices">
          <SpecialtyPicker
            specialty={edit @specialty}
            urgency={@urgency}
            counts={@counts}
            goal={@goal}
          />
          <UrgencyPicker urgency={edit @urgency}/>
          <GoalSliders target={edit @target} limit={edit @limit}/>
        </section>
        <Stage
          comparison={@comparison}
          merging={@merging}
          selection={@selection}
          scheme={@shown_scheme}
          overlay={edit @overlay}
          on.scheme={@scheme = value}
          on.select={select(@shown_scheme, value)}
          on.follow={follow_patients()}
          on.escape={escape()}
        />
        <aside id="details" class="panel" aria-label="Details" tabindex="-1">
          if @shown_scheme == :draft and drafts.followed is some(followed) {
            <MovedTowns followed={followed}/>
          }
          if @selection is some(selection) {
            <RegionPanel
              comparison={@comparison}
              selection={selection}
              on.lens={@lens = value}
              on.select={reveal_region(value.0, value.1)}
              on.list_bypasses={list_bypasses()}
              on.close={@town = ""}
            />
          } else {
            <Overview
              comparison={@comparison}
              shown={@shown_scheme}
              on.select={reveal_region(value.0, value.1)}
            />
          }
        </aside>
      </div>
      if @comparison.has(:draft) {
        <Scorecard
          comparison={@comparison}
          counts={@counts}
          on.select={reveal_region(:draft, value)}
        />
      }
      <SideBySide
        comparison={@comparison}
        scheme={if @shown_scheme == :draft { :draft } else { :traveled }}
        on.select={reveal_region(value.0, value.1)}
      />
      <Tables
        comparison={@comparison}
        most_towns={@goal.most_towns}
        selection={@selection}
        sheet={edit @sheet}
        bypass_query={edit @bypass_query}
        on.select={reveal_region(value.0, value.1)}
      />
    </main>
    <Method/>
  </div>
  <Tooltips/>
}

// Escape closes a menu or the list of towns, but only after the page has heard the key.
fn has_open_menu() -> Bool { document.query_selector(":popover-open") is not none }
