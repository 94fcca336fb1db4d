// The selected region's trips, as bars and lists.
import ../atlas { Division }
import ../made_up/state { towns }
import ../rules/care { Care }
import ../rules/trade { Detour }
import ../selection { Selection }
import ../words
import ./spotlight { Trip, TripRow }

const listed_trips = 5
const listed_detours = 6

// What a region imports or sends away. `on.select` is given a town of another region.
pub view Trade(selection: Selection, division: Division, care: Care, on.select: Size) {
  live is_import = selection.lens == :imports
  live total = selection.lens.admissions(selection.region)
  live bed_days = if @is_import {
    selection.region.bed_days.received
  } else {
    selection.region.bed_days.sent
  }

  if @total == 0 {
    <p class="summary">
      if @is_import {
        "Nobody comes here from another region."
      } else {
        "Nobody leaves it for this care."
      }
    </p>
    return
  }

  <p class="summary">
    if @is_import {
      "Patients from other regions fill {words.beds(@bed_days)} here on an average day."
    } else {
      "Its residents fill {words.beds(@bed_days)} in other regions on an average day."
    }
  </p>
  <Partners selection={selection} division={division} on.select={on.select(value)}/>
  <Kinds selection={selection} care={care}/>
  <section class="routes">
    <h3>"Largest trips" <small>"Point at one to see it on the map"</small></h3>
    routes = selection.by_route()
    for route in routes.first_items(listed_trips) key route.of {
      <TripRow
        trip={Trip { home: route.of.0, hospital: route.of.1 }}
        admissions={route.admissions}
      />
    }
  </section>
}

view Partners(selection: Selection, division: Division, on.select: Size) {
  live is_import = selection.lens == :imports
  live partners = selection.by_partner(division.regions)

  <section class="partners {selection.lens.name}">
    <h3>
      if @is_import { "From" } else { "To" }
    </h3>
    for partner in @partners key partner.of {
      <button class="plain" on.click={on.select(partner.of)}>
        <Bar
          label={division.regions.of(partner.of).name}
          admissions={partner.admissions}
          largest={@partners[0].admissions}
        />
      </button>
    }
  </section>
}

view Kinds(selection: Selection, care: Care) {
  live kinds = selection.by_kind(care)

  <section class="kinds {selection.lens.name}">
    <h3>"For"</h3>
    for kind in @kinds key kind.of {
      <Bar label={kind.of} admissions={kind.admissions} largest={@kinds[0].admissions}/>
    }
  </section>
}

view Bar(label: Str, admissions: Int, largest: Int) {
  <span class="bar">
    <span class="label">{label}</span>
    <span
      class="length"
      style.width="{(100.0 * F64(admissions) / F64(largest)).round_to(1)}%"
    ></span>
    <span class="figure">{admissions.with_commas()}</span>
  </span>
}

// The residents' trips that passed a nearer hospital.
pub view Detours(selection: Selection, on.list_all) {
  if selection.detours.is_empty() {
    <p class="summary">
      "None of its residents passes a nearer hospital that offers their specialty."
    </p>
    return
  }

  <p class="summary">
    "{words.share(selection.region.bypassing, selection.region.balance.residents())} of its residents' admissions passed a nearer hospital that offers their specialty."
  </p>
  <section>
    <h3>"Largest trips" <small>"Point at one to see it on the map"</small></h3>
    for i, detour in selection.detours.first_items(listed_detours) key i {
      <DetourItem detour={detour}/>
    }
    <button class="link" on.click={on.list_all()}>"See all in a table"</button>
  </section>
}

view DetourItem(detour: Detour) {
  live home = towns[detour.home]
  live nearer = towns[detour.nearer]

  <div class="detour">
    <TripRow
      trip={Trip { home: detour.home, hospital: detour.hospital, nearer: detour.nearer }}
      admissions={detour.admissions}
    >
      <small>
        "{detour.specialty.label}, {@home.km_to(towns[detour.hospital])} km. "
        if detour.nearer == detour.home {
          "Their own town offers it."
        } else {
          "{@nearer.name} offers it at {@home.km_to(@nearer)} km."
        }
      </small>
    </TripRow>
  </div>
}
