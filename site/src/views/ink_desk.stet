// The ink desk, with a key for each dabber and the two large sheets' readings to set it by.
import ../changes { send }
import ../dabbers { Stripe }
import ../desk { Verdict }
import ../engine
import ../marking
import ../readings { Readings, TargetStrength }
import ../status { Status }
import ./setup_slider { SetupSlider }

// One of the two large sheets. It has no `readings` while its peg is empty.
data Shown { key is_latest: Bool, name: Text, readings: Readings? }

fn large_sheets(status: Status) -> [Shown; 2] {
  latest = status.captions.first_where(caption => caption.reason == :latest)
  kept = status.captions.first_where(caption => caption.reason is :best | :chosen)
  kept_name = if kept?.reason == :chosen { "Kept" } else { "Best" }
  [
    Shown { is_latest: true, name: "Latest", readings: latest?.readings },
    Shown { is_latest: false, name: kept_name, readings: kept?.readings },
  ]
}

// It takes up its room before there's a status, so that the picture doesn't jump. One that `folds`
// takes the focus as it's unfolded, since its button comes after it.
pub view InkDesk(folds: Bool) {
  <section class="desk" class.folding={folds} aria-label="Ink desk" tabindex="-1" autofocus={folds}>
    if engine.status is some(status) {
      sheets = large_sheets(status)
      <Strengths target={status.target} sheets={sheets}/>
      for stripe in 0..dabbers.count {
        <StripeKey stripe={stripe} status={status} sheets={sheets}/>
      }
      <Correct verdict={status.verdict} sheets_to_go={status.sheets_to_go}/>
    }
  </section>
}

view Strengths(target: TargetStrength, sheets: [Shown; 2]) {
  <div class="channel strengths">
    <span class="tag">"Target"</span>
    <SetupSlider
      aria-label="Target"
      min={readings.weakest_target}
      max={readings.strongest_target}
      step={readings.target_step}
      value={target}
      on.input={send(:set_target(value))}
    />
    <b class="setting">"{target}"</b>
    for sheet in sheets {
      <p class="gauge" class.kept={not sheet.is_latest}>
        <span>"{sheet.name} strength "</span>
        <span class="figure">{figure(sheet.readings?.strength)}</span>
      </p>
    }
  </div>
}

view StripeKey(stripe: Stripe, status: Status, sheets: [Shown; 2]) {
  pot = status.pots[stripe]

  <div
    class="channel stripe"
    class.marked={marking.stripe == stripe}
    role="group"
    aria-label="Stripe {stripe + 1}, {pot?.name else "no"} ink"
    on.pointermove={marking.point_at(stripe)}
    on.pointerleave={marking.point_at(none)}
  >
    <span class="tag">
      <i class="swatch" style.background-color={pot?.swatch}></i>"{stripe + 1}"
    </span>
    <SetupSlider
      aria-label="Key {stripe + 1}"
      min="0"
      max={dabbers.widest_key}
      value={status.keys[stripe]}
      on.input={send(:set_key(stripe, value))}
      on.focus={marking.focus_on(stripe)}
      on.blur={marking.blur()}
    />
    <b class="setting">"{status.keys[stripe]}%"</b>
    for sheet in sheets {
      <Gauge sheet={sheet} stripe={stripe} target={status.target}/>
    }
  </div>
}

// The target is the notch halfway along the bar.
view Gauge(sheet: Shown, stripe: Stripe, target: TargetStrength) {
  reading = sheet.readings?.stripes[stripe]

  <p class="gauge" class.kept={not sheet.is_latest}>
    <span class="sr-only">"{sheet.name} reads "</span>
    <span class="bar">
      if reading is some(percent) { <i style.width="{F64(percent) * 50.0 / F64(target)}%"></i> }
    </span>
    <span class="figure">{figure(reading)}</span>
  </p>
}

fn figure(reading: Int?) -> Text {
  if reading is some(percent) { "{percent}" } else { "–" }
}

view Correct(verdict: Verdict, sheets_to_go: Int) {
  <div class="correct">
    <p class="verdict">{words_for(verdict)}</p>
    <button
      class="primary"
      data-tip="Set the keys from the latest sheet's readings"
      aria-describedby="to-go"
      disabled={sheets_to_go > 0}
      on.click={send(:correct)}
    >
      "Correct"
    </button>
    <small id="to-go">
      if sheets_to_go > 0 { "{sheets_to_go.with_noun("sheet", "sheets")} to go" }
    </small>
  </div>
}

fn words_for(verdict: Verdict) -> Text {
  match verdict {
    :nothing_to_read => "Nothing was raised, so there's nothing to read."
    :heavy(stripe) => "Stripe {stripe + 1} is heavy."
    :starved(stripe) => "Stripe {stripe + 1} is starved."
    :needs_flow(stripe) => "Stripe {stripe + 1} is starved, with its key at 150. Try more flow."
    :up_to_rollers => "All are within 5. The rest is up to the rollers."
  }
}
