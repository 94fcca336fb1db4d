// One region: how it stands against the target, and where its patients come from and go.
import icons { Icon }
import widgets/tabs
import ../atlas { Comparison, Division, Scheme }
import ../drafts
import ../made_up/state { towns }
import ../rules/flows { Percent }
import ../rules/regions { Region }
import ../rules/town { listed }
import ../rules/trade { overlaps }
import ../selection { Lens, Selection }
import ../words
import ./draft_editor { DraftEditor }
import ./overview { Meter }
import ./trips { Detours, Trade }

pub view RegionPanel(
  comparison: Comparison,
  selection: Selection,
  on.lens: Lens,
  on.select: (Scheme, Size),
  on.list_bypasses,
  on.close,
) {
  live region = selection.region
  live scheme = selection.scheme

  <header>
    <div class="top">
      <p class="eyebrow">{comparison.title()}</p>
      <button class="ghost small" on.click={on.close()}>
        <Icon name={icons.arrow_left}/>"Whole state"
      </button>
    </div>
    <h2>{@region.name}</h2>
    <p class="muted about">
      "{@scheme.label} · {@region.towns.size.with_noun("town", "towns")} · "
      "{@region.population.with_commas()} residents"
    </p>
  </header>
  <section
    class="standing color-{comparison.by(@scheme).paint(@region.hub)}"
    class.missed={@region.is_short}
  >
    <h3>{verdict(@region, comparison.target)}</h3>
    <Meter region={@region} target={comparison.target}/>
    <p>{explain(@region, @scheme)}</p>
  </section>
  if @scheme == :draft and drafts.current is some(draft) {
    <DraftEditor draft={draft} comparison={comparison} selection={selection}/>
  }
  <tabs.Tabs
    id="lens"
    class="lenses"
    aria-label="Trips"
    items={Lens.all}
    selected={selection.lens}
    on.select={on.lens(value)}
  >
    view label(lens) {
      <span class="lens {lens.name}">
        <strong>{lens.admissions(@region).with_commas()}</strong>{lens.label}
      </span>
    }
  </tabs.Tabs>
  <tabs.Panel id="lens" class="lens-panel">
    if selection.lens == :bypasses {
      <Detours selection={selection} on.list_all={on.list_bypasses()}/>
    } else {
      <Trade
        selection={selection}
        division={comparison.by(@scheme)}
        care={comparison.study.care}
        on.select={on.select((@scheme, value))}
      />
    }
  </tabs.Panel>
  <Overlaps
    region={@region}
    other={comparison.by(@scheme.other())}
    on.select={on.select((@scheme.other(), value))}
  />
}

view Overlaps(region: Region, other: Division, on.select: Size) {
  <section class="overlaps">
    <h3>"Its towns on the {other.scheme.name} map"</h3>
    for overlap in overlaps(region, other.regions) key overlap.other.id {
      <p>
        <button
          class="plain color-{other.paint(overlap.other.hub)}"
          on.click={on.select(overlap.towns[0])}
        >
          "{overlap.towns.size} in {overlap.other.name}"
        </button>
        " "
        <small>{listed(overlap.towns, towns)}</small>
      </p>
    }
  </section>
}

fn verdict(region: Region, target: Percent) -> Text {
  if region.is_short { "▼ Misses the {target}% target" } else { "Meets the {target}% target" }
}

fn explain(region: Region, scheme: Scheme) -> Text {
  balance = region.balance
  figures = if balance.residents() == 0 {
    "None of its residents was admitted for this care."
  } else {
    "It treats {words.kept_share(balance)} of its own: {balance.kept.with_commas()} of {words.admissions(balance.residents())}."
  }

  is_limited_by_size = scheme == :traveled and region.is_short and region.towns.size < towns.size
  if is_limited_by_size {
    "{figures} Joining any neighbor would break the size limit."
  } else {
    figures
  }
}
