// The nine peaks, each with its verdict and a chart of what the nearby filters make of it.
import icons { Icon }
import ../motion/filter { Filter, Order, corner_at, reach }
import ../motion/motion { Quantity }
import ../motion/peak { Peak }
import ../motion/rotation { Direction }
import ../motion/verdict { Judged, Verdict, steady_within }
import ../session
import ../stage { stage_of }
import ../words/findings { headline, spread }
import ../words/numbers { figure, plain }
import ../words/times { rough_time_of }

pub view Peaks() {
  // All nine charts share a scale, so that a steep line always means a sensitive peak.
  live scale =
    max(session.analysis.all_peaks().map(peak => peak.judged.widest_change()).max() else 0.0, 0.3)
  live corners =
    "{plain(corner_at(session.corner - reach))} to {plain(corner_at(session.corner + reach))} Hz"

  <section class="panel" aria-labelledby="peaks-title">
    <hgroup>
      <h2 id="peaks-title">"How far can each peak be trusted?"</h2>
      <p id="headline">{headline(session.analysis)}</p>
    </hgroup>
    <div class="quantities">
      for quantity in Quantity.all {
        <div class="quantity">
          <h3>"Peak {quantity.name}"</h3>
          for direction in Direction.all {
            <PeakCard peak={session.analysis.peak(quantity, direction)} scale={@scale}/>
          }
        </div>
      }
    </div>
    <p class="legend">
      <span>"Each chart tries corners from {@corners}:"</span>
      <span><i class="key line"></i>"4 poles"</span>
      <span><i class="key line dashed"></i>"2 poles"</span>
      <span><i class="key dot"></i>"your filter"</span>
      <span><i class="key tolerance"></i>"within 10%"</span>
    </p>
  </section>
}

// Wherever a peak's value is shown, this goes with it.
pub view VerdictBadge(verdict: Verdict) {
  live icon = match verdict {
    :steady => icons.check
    :gapped => icons.unlink
    :shifting => icons.move_vertical
    :sensitive => icons.triangle_alert
    :suspect => icons.flag
    :clipped => icons.octagon_x
  }

  <span class="verdict" data-verdict={verdict.name}><Icon name={@icon}/>{verdict.label}</span>
}

view PeakCard(peak: Peak, scale: F64) {
  judged = peak.judged

  <article class="peak {judged.verdict.name}" id="peak-{peak.direction.name}-{peak.quantity.name}">
    <h4>
      {peak.direction.label}
      if judged.hides_gaps() { <small>" has gaps"</small> }
    </h4>
    <VerdictBadge verdict={judged.verdict}/>
    <p class="value"><strong>{figure(judged.value)}</strong>" {peak.quantity.unit}"</p>
    <p class="range">"{figure(judged.lowest())} to {figure(judged.highest())}"</p>
    <button
      class="link"
      aria-label="Show the peak {peak.direction.name} {peak.quantity.name}"
      on.click={session.inspect(stage_of(peak.quantity), peak.index, peak.index)}
    >
      "at {rough_time_of(session.record.timeline, peak.index)}"
    </button>
    <TrialChart judged={judged} scale={scale} chosen={session.analysis.filter}/>
  </article>
}

view TrialChart(judged: Judged, scale: F64, chosen: Filter) {
  live tolerance = steady_within / scale * 24.0

  <svg
    viewBox="-64 -28 128 56"
    role="img"
    aria-label="Change with nearby filters: {spread(judged)}"
  >
    <rect x="-64" y={-@tolerance} width="128" height={2.0 * @tolerance} rx="2"/>
    for order in Order.all {
      <polyline class={order.name} points={trial_points(judged, order, chosen, scale)}/>
    }
    <circle cx="0" cy="0" r="3.5"/>
  </svg>
}

fn trial_points(judged: Judged, order: Order, chosen: Filter, scale: F64) -> Text {
  judged.trials
    .filter(trial => trial.filter.order == order)
    .map(trial => {
      height = (judged.change_to(trial.value) / scale * 24.0).round().to_int_clamped()
      "{(trial.filter.step - chosen.step) * 20},{-height}"
    })
    .join(" ")
}
