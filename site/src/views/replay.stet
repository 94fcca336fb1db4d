// Plays the merging back, from every town alone to the finished regions.
import icons { Icon }
import ../atlas { Comparison, Division }
import ../rules/merging { Merging }
import ../words

const pace = 110ms

pub helper playback(merging: Merging, comparison: Comparison) {
  // How many merges have been made. It's none when the map shows the finished regions.
  var paused_at: Size? = none

  pub live last_step = merging.merges.size
  pub live step = min(@paused_at else @last_step, @last_step)
  pub live is_playing = advance.running

  // The regions partway through, or none at the end.
  pub live division: Division? = if @step < @last_step { after(@step) } else { none }

  pub live caption = if @step == @last_step {
    "{@step.with_noun("merge", "merges")} made {comparison.traveled.regions.all.size.with_noun("region", "regions")}."
  } else if @step == 0 {
    "Every town starts as a region of its own."
  } else {
    words.merge(merging.merges[@step - 1], after(@step - 1).regions)
  }

  // A replay of other regions than these would mislead, so any change ends it.
  task end_on_change {
    restart on comparison

    finish()
  }

  fn after(steps: Size) -> Division {
    atlas.as_traveled(merging.after(steps), comparison.study, comparison.target)
  }

  action advance() {
    restart if running

    while @step < @last_step {
      await sleep(if @step == 0 { pace * 6 } else { pace })
      @paused_at = @step + 1
    }

    @paused_at = none
  }

  pub fn play() {
    if @step == @last_step { @paused_at = 0 }
    advance()
  }

  pub fn go_to(wanted: Size) {
    advance.stop()
    @paused_at = wanted
  }

  pub fn finish() {
    advance.stop()
    @paused_at = none
  }
}

pub view ReplayBar(replay: playback) {
  <div class="replay">
    <button
      class="small"
      on.click={if replay.is_playing { replay.go_to(replay.step) } else { replay.play() }}
    >
      if replay.is_playing {
        <Icon name={icons.pause}/>
        "Pause"
      } else {
        <Icon name={icons.play}/>
        if replay.division is none { "Replay the merging" } else { "Resume" }
      }
    </button>
    <input
      type="range"
      aria-label="Merges made"
      min="0"
      max={replay.last_step}
      value={replay.step}
      on.input={replay.go_to(value)}
    />
    <p aria-live={if replay.is_playing { "off" } else { "polite" }}>
      {replay.caption}
    </p>
  </div>
}
