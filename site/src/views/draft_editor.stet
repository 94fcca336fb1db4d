// The changes that can be made to the selected town of the draft, and to its region.
import widgets/dialog { Dialog }
import ../atlas { Comparison }
import ../drafts
import ../made_up/state { towns }
import ../moves { neighbors_of, outcome_of }
import ../rules/draft { Draft, Refusal }
import ../rules/editing { Edit, cut_off }
import ../rules/regions { Region }
import ../selection { Selection }
import ../words

pub view DraftEditor(draft: Draft, comparison: Comparison, selection: Selection) {
  var naming: Naming? = none

  live town = selection.town
  live name = towns[@town].name
  live region = selection.region
  live regions = comparison.by(:draft).regions
  live cut_off_towns = cut_off(draft, towns, @town)
  live destinations = neighbors_of([@town], @regions)

  fn make(change: Edit) {
    drafts.change(change) catch _ { panic("only a move or a join that's allowed is offered") }
  }

  <section class="editor" aria-label="Edit the draft">
    <div class="moves">
      <h3>"Move {@name}" <small>"Treats its own, before → after"</small></h3>
      if not @cut_off_towns.is_empty() {
        <p class="alert warning">
          "{@name} can't leave {@region.name}. {Refusal.cuts_off(@cut_off_towns).message(towns)}"
        </p>
      } else if @destinations.is_empty() {
        <p class="muted">"It borders no other region."</p>
      }
      for to in @destinations key to.name {
        outcome = outcome_of(@town, to.id, draft, comparison)
        <button class="plain move" disabled={outcome is none} on.click={make(:move(@town, to.id))}>
          <strong>"Move to {to.name}"</strong>
          if outcome is some(after) {
            <Shift before={@region} after={after.left}/>
            <Shift before={to} after={after.entered}/>
          }
        </button>
      }
      <button
        class="small"
        disabled={not @cut_off_towns.is_empty()}
        on.click={@naming = :new_region}
      >
        "Make it a new region"
      </button>
    </div>
    <div class="joins">
      <h3>"Change {@region.name}"</h3>
      <div class="row">
        <button class="small" on.click={@naming = :rename}>"Rename"</button>
        for to in neighbors_of(@region.towns, @regions) key to.name {
          <button class="small" on.click={make(:join(@town, to.id))}>"Join to {to.name}"</button>
        }
      </div>
    </div>
  </section>
  if @naming is some(purpose) {
    <NameDialog purpose={purpose} selection={selection} on.close={@naming = none}/>
  }
}

view Shift(before: Region, after: Region?) {
  <span class="shift">
    <span>{before.name}</span>
    <span class="shares">
      <span class.missed={before.is_short}>
        {words.marked_share(before.balance, before.is_short)}
      </span>
      " → "
      if after is some(region) {
        <span class.missed={region.is_short}>
          {words.marked_share(region.balance, region.is_short)}
        </span>
      } else {
        "gone"
      }
    </span>
  </span>
}

type Naming = new_region | rename

view NameDialog(purpose: Naming, selection: Selection, on.close) {
  var typed = if purpose == :rename { copy selection.region.name } else { "" }
  var problem: Text? = none

  live title = match purpose {
    :new_region => "Make {towns[selection.town].name} a new region"
    :rename => "Rename {selection.region.name}"
  }

  fn save() {
    change: Edit = match purpose {
      :new_region => :split(selection.town, @typed)
      :rename => :rename(selection.town, @typed)
    }

    drafts.change(change) catch refusal {
      @problem = refusal.message(towns)
      return
    }

    on.close()
  }

  <Dialog class="naming" aria-label={@title} on.close={on.close()}>
    <form on.submit={save()}>
      <h2>{@title}</h2>
      <label>
        "Name"
        <input
          autofocus
          autocomplete="off"
          aria-invalid={@problem is not none}
          value={edit @typed}
        />
      </label>
      if @problem is some(message) { <p class="alert danger" role="alert">{message}</p> }
      <footer>
        <button type="button" class="ghost" on.click={on.close()}>"Cancel"</button>
        <button class="primary">"Save"</button>
      </footer>
    </form>
  </Dialog>
}
