// Where the ground went, as seen from above, with a replay at its true speed, and its three peaks.
import icons { Icon }
import ../motion/horizontal { HorizontalPeak, horizontal_marks }
import ../motion/motion { Quantity }
import ../plot/track { position, radius_for, track }
import ../record/marks { Span, within }
import ../session
import ../words/findings { when_and_where }
import ../words/numbers { figure, plain }
import ../words/times { rough_time_of }
import ./peaks { VerdictBadge }

pub view Overhead() {
  live displacement = session.analysis.motion.of(:displacement)
  live radius = radius_for(@displacement)
  live marks = horizontal_marks(session.ground)
  live whole = track(@displacement, @radius, [Span { from: 0, to: @displacement.size }])
  live filled = track(@displacement, @radius, within(session.ground.kept, @marks.filled))
  live clipped = track(@displacement, @radius, within(session.ground.kept, @marks.clipped))
  live peak_place = session.ground.place_of(session.analysis.horizontal_peak(:displacement).index)
  live tip = position(@displacement, @radius, @peak_place else panic("a peak is always kept"))
  live place: Size? = if session.cursor is some(index) {
    session.ground.place_of(index)
  } else {
    none
  }

  <section class="panel" aria-labelledby="overhead-title">
    <div class="heading">
      <h2 id="overhead-title">"Seen from above"</h2>
      <button class="small" on.click={session.toggle_replay()}>
        if session.is_replaying {
          <Icon name={icons.pause}/>"Pause"
        } else {
          <Icon name={icons.play}/>"Replay"
        }
      </button>
    </div>
    <svg
      class="plan"
      class.following={@place is not none}
      viewBox="-1150 -1150 2300 2300"
      role="img"
      aria-label="The ground's path, inside a ring of {plain(@radius)} cm"
    >
      <circle class="ring outer" r="1000"/>
      <circle class="ring" r="500"/>
      <path class="ring" d="M0,-1000V1000M-1000,0H1000"/>
      <text y="-1075">"N"</text>
      <text x="1075">"E"</text>
      <text y="1085">"S"</text>
      <text x="-1080">"W"</text>
      <text class="distance" x="880" y="-800">"{plain(@radius)} cm"</text>
      <path class="whole" d={@whole}/>
      <path class="filled" d={@filled}/>
      <path class="at-limit" d={@clipped}/>
      <circle class="tip" cx={@tip.0} cy={@tip.1} r="46"/>
      if @place is some(place) {
        (x, y) = position(@displacement, @radius, place)
        <path class="tail" d={track(@displacement, @radius, [last_second(place)])}/>
        <circle class="here" cx={x} cy={y} r="38"/>
      }
    </svg>
    if not @marks.clipped.is_empty() {
      <p class="note"><VerdictBadge verdict={:clipped}/></p>
    } else if session.cursor is some(index) {
      <p class="note">"At {rough_time_of(session.record.timeline, index)}"</p>
    } else {
      <p class="note">"Point at the traces to follow the ground."</p>
    }
    <div class="sideways">
      <h3>"Peak horizontal motion"</h3>
      for quantity in Quantity.all {
        <Reading peak={session.analysis.horizontal_peak(quantity)}/>
      }
    </div>
  </section>
}

view Reading(peak: HorizontalPeak) {
  judged = peak.judged

  <article id="horizontal-{peak.quantity.name}" class={judged.verdict.name}>
    <div class="line">
      <h4>
        {peak.quantity.label}
        if peak.quantity == :displacement { <i class="key tip" title="Marked on the path"></i> }
      </h4>
      <VerdictBadge verdict={judged.verdict}/>
    </div>
    <div class="line">
      <p class="size">
        <strong>{figure(judged.value)}</strong>
        " {peak.quantity.unit} {when_and_where(session.record.timeline, peak, "°")}"
      </p>
      if judged.verdict is :shifting | :sensitive {
        <p class="spread">"{figure(judged.lowest())} to {figure(judged.highest())}"</p>
      }
      if judged.hides_gaps() { <small>"has gaps"</small> }
    </div>
  </article>
}

fn last_second(place: Size) -> Span {
  Span { from: max(place - session.ground.hertz.to_int_clamped(0, 1000), 0), to: place + 1 }
}
