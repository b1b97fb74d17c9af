// The three traces after one step of the pipeline, on one time axis and one scale.
import extra/zoomable/buttons
import ../motion/rotation { Direction }
import ../motion/traces { Traces, largest }
import ../plot/paths { Frame, round_scale, ticks }
import ../plot/viewport { Viewport }
import ../record/marks { Span, outside }
import ../session
import ../stage { Stage }
import ../words/numbers { figure, plain }
import ./pannable { Pannable, keys }
import ./peaks { VerdictBadge }

pub view Chart(stage: Stage) {
  live viewport = session.viewport
  live reach = reach_in_view(stage, @viewport.counting_from(stage.first_sample(session.ground)))
  live frame = Frame { viewport: @viewport, scale: round_scale(@reach) }

  <div class="chart">
    <div class="zoom">
      <buttons.Buttons
        can_zoom_in={@viewport.can_zoom_in()}
        can_zoom_out={@viewport.can_zoom_out()}
        on.zoom={session.move_view(0.5, 0.5, value)}
      />
    </div>
    <Pannable>
      for lane in 0..3 { <Lane stage={stage} lane={lane} frame={@frame}/> }
    </Pannable>
    <TimeAxis viewport={@viewport}/>
    <p class="legend">
      if stage.quantity is not none {
        <span><i class="key line"></i>"your filter"</span>
        <span><i class="key band"></i>"range of 14 nearby filters"</span>
      }
      if stage.is_accumulated() and session.shows_drift {
        <span><i class="key line drift"></i>"no filter"</span>
      }
      if stage == :level { <span><i class="key rest"></i>"taken to be at rest"</span> }
      <span><i class="key filled"></i>"filled gap"</span>
      <span><i class="key at-limit"></i>"at the sensor's limit"</span>
      if session.cleanup.trim is not none { <span><i class="key trimmed"></i>"trimmed off"</span> }
    </p>
    <p class="keys" aria-hidden="true">{keys}</p>
  </div>
}

// How far from zero the chart has to reach.
fn reach_in_view(stage: Stage, viewport: Viewport) -> F64 {
  quantity =
    stage.quantity else return largest_in(stage.traces(session.ground, session.analysis), viewport)
  max(
    largest_in(session.analysis.lowest.of(quantity), viewport),
    largest_in(session.analysis.highest.of(quantity), viewport),
  )
}

fn largest_in(traces: Traces, viewport: Viewport) -> F64 {
  (from, to) = viewport.visible(traces.size)
  largest(traces.lanes.map(lane => largest(lane[from..to])))
}

view Lane(stage: Stage, lane: Size, frame: Frame) {
  live marks = stage.marks(session.ground, lane)
  live kept = session.ground.kept
  live trace_frame = Frame {
    ..frame,
    viewport: frame.viewport.counting_from(stage.first_sample(session.ground)),
  }

  live line = @trace_frame.line(stage.traces(session.ground, session.analysis).lanes[lane])

  <div class="lane" id="lane-{lane}">
    <Caption stage={stage} lane={lane}/>
    <div class="scale" aria-hidden="true">
      <span>{plain(frame.scale)}</span><span>"0"</span><span>{plain(-frame.scale)}</span>
    </div>
    <svg
      viewBox="0 -500 10000 1000"
      preserveAspectRatio="none"
      role="img"
      aria-label="{stage.lane_name(lane)}, in {stage.unit}"
    >
      <path class="grid" d={grid_lines(frame)}/>
      if stage == :level {
        <path
          class="rest"
          d={@trace_frame.stripes([Span { from: 0, to: session.ground.rest_samples }])}
        />
      }
      <path class="filled" d={frame.stripes(@marks.filled)}/>
      <path class="at-limit" d={frame.stripes(@marks.clipped)}/>
      if stage.quantity is some(quantity) {
        <path
          class="band"
          d={@trace_frame.band(
            session.analysis.lowest.of(quantity).lanes[lane],
            session.analysis.highest.of(quantity).lanes[lane],
          )}
        />
        if stage.is_accumulated() and session.shows_drift {
          <path class="drift" d={@trace_frame.line(session.unfiltered.of(quantity).lanes[lane])}/>
        }
      }
      <path class="trace" d={@line}/>
      <path class="trimmed" d={frame.stripes(outside(@kept, session.record.timeline.size))}/>
    </svg>
  </div>
}

// This is a view of its own so that moving the pointer doesn't redraw the lane's paths.
view Caption(stage: Stage, lane: Size) {
  <div class="caption">
    <strong>{stage.lane_name(lane)}</strong>
    if stage.quantity is some(quantity) {
      peak = session.analysis.peak(quantity, Direction.all[lane])
      <span class="peak-value">"peak {figure(peak.judged.value)} {stage.unit}"</span>
      <VerdictBadge verdict={peak.judged.verdict}/>
    } else {
      <span class="peak-value">{stage.unit}</span>
    }
    if session.cursor is some(index) {
      samples = stage.traces(session.ground, session.analysis).lanes[lane]
      if samples.get(index - stage.first_sample(session.ground)) is some(sample) {
        <span class="reading">{figure(sample)}</span>
      }
    }
  </div>
}

fn time_ticks(viewport: Viewport) -> List<F64> {
  ticks(
    viewport.from / session.ground.hertz,
    (viewport.from + viewport.width) / session.ground.hertz,
  )
}

fn grid_lines(frame: Frame) -> Text {
  uprights =
    time_ticks(frame.viewport).map(tick => "M{frame.x(tick * session.ground.hertz)},-500V500")
  "M0,0H10000{uprights.join("")}"
}

view TimeAxis(viewport: Viewport) {
  <div class="axis" aria-hidden="true">
    for i, tick in time_ticks(viewport) key i {
      <span style.left="{viewport.share_of(tick * session.ground.hertz) * 100.0}%">
        "{plain(tick)} s"
      </span>
    }
  </div>
}
