// The whole state: how the official regions compare with the traveled ones and the draft.
import ../atlas { Comparison, Division, Scheme }
import ../rules/flows { Percent }
import ../rules/regions { Region }
import ../words

pub view Overview(comparison: Comparison, shown: Scheme, on.select: (Scheme, Size)) {
  live total = comparison.study.admissions()

  <header>
    <p class="eyebrow">{comparison.title()}</p>
    if @total == 0 {
      <h2>"There are no admissions of this kind."</h2>
      <p>"Choose another specialty, urgency or year."</p>
    } else {
      <h2>
        <em>{words.share(comparison.official.regions.total().sent, @total)}</em>
        " of admissions cross an official boundary."
      </h2>
      <p>
        if shown == :draft {
          "{words.share(comparison.by(:draft).regions.total().sent, @total)} of admissions cross one of the draft's boundaries. "
        }
        "With the regions as traveled, {words.share(comparison.traveled.regions.total().sent, @total)} do. "
        "There were {@total.with_commas()} in all, and {words.share(comparison.study.bypassing(), @total)} passed a nearer hospital."
      </p>
    }
  </header>
  if @total > 0 {
    <p class="hint">"Select a region to see where its patients go."</p>
    for scheme in [Scheme.draft, :traveled, :official] if comparison.has(scheme) {
      <RegionList
        division={comparison.by(scheme)}
        target={comparison.target}
        on.select={on.select((scheme, value))}
      />
    }
  }
}

view RegionList(division: Division, target: Percent, on.select: Size) {
  live regions = division.regions
  live meeting = @regions.all.size - @regions.short_count()

  <section class="list-{division.scheme.name}">
    <h3>
      {division.scheme.label}
      <small>"{@meeting} of {@regions.all.size} treat {target}% of their own"</small>
    </h3>
    <ul>
      for region in @regions.all {
        <li>
          <button
            on.click={on.select(region.hub)}
            class="plain region color-{division.paint(region.hub)}"
            class.missed={region.is_short}
          >
            <span class="name">{region.name}</span>
            <Meter region={region} target={target}/>
            <span class="share">{words.marked_share(region.balance, region.is_short)}</span>
          </button>
        </li>
      }
    </ul>
    <p class="balance">
      "Between regions, {@regions.total().sent.with_commas()} sent = {@regions.total().received.with_commas()} received"
    </p>
  </section>
}

// A bar for the share of its residents that a region treats, with a tick at the target.
pub view Meter(region: Region, target: Percent) {
  live filled = 100.0 * F64(region.balance.kept) / F64(max(region.balance.residents(), 1))

  <span class="meter" class.missed={region.is_short} aria-hidden="true">
    <span class="filled" style.width="{@filled.round_to(1)}%"></span>
    <span class="tick" style.left="{target}%"></span>
  </span>
}
