// What each step does, what it found in this record, and its settings.
import calls
import ../motion/cleanup { Fill, RestSeconds, rest_advice }
import ../motion/filter { Order, highest_choice, lowest_choice }
import ../motion/motion { Quantity }
import ../motion/rotation { Direction }
import ../record/station { Azimuth, Channel, Gain, azimuth_advice, gain_advice }
import ../session
import ../stage { Stage }
import ../words/numbers { figure, plain }

pub view Settings(stage: Stage) {
  <div class="settings">
    <p class="about">{about(stage)}</p>
    match stage {
      :order => <PacketSettings/>
      :calibrate => <GainSettings/>
      :level => <RestSettings/>
      :rotate => <AzimuthSettings/>
      else => <FilterSettings/>
    }
    if stage.is_accumulated() and stage.quantity is some(quantity) { <Drift quantity={quantity}/> }
    if session.has_changed_settings {
      <button class="link" on.click={session.reset_settings()}>"Reset all settings"</button>
    }
  </div>
}

table about(stage: Stage) -> Str {
  :order        => "Each count goes where its time says. A duplicate counts once. A sample that never came, or whose copies disagree, is filled and marked."
  :calibrate    => "Counts become acceleration. An error in a gain carries through to every result that its channel feeds."
  :level        => "A sensor at rest doesn't read zero. The mean of its first seconds is taken off the whole channel."
  :rotate       => "X and Y are turned to north and east. A gap or a clip goes with its channel, so it usually marks both."
  :filter       => "Motion that's slower than the corner is taken out. That removes drift, along with any real motion that's as slow."
  :velocity     => "Acceleration is added up over time, so the slow part that the filter decides on begins to matter."
  :displacement => "Velocity is added up in turn, and tiny errors grow large. Where the band is wide, you're seeing the filter as much as the ground."
}

view PacketSettings() {
  live tally = session.record.tally

  <dl class="facts">
    <dt>"Packets received"</dt><dd>{@tally.received.with_commas()}</dd>
    <dt>"Duplicates dropped"</dt><dd>{@tally.duplicates.with_commas()}</dd>
    <dt>"Out of order"</dt><dd>{@tally.late.with_commas()}</dd>
    <dt>"Moved to the nearest sample"</dt><dd>{@tally.off_grid.with_commas()}</dd>
  </dl>
  <label>
    "Fill gaps with"
    <select value={session.cleanup.fill} on.change={session.set_fill(value)}>
      for fill in Fill.all { <option value={fill.name}>{fill.label}</option> }
    </select>
  </label>
}

// A field that's given a refined type only says "This isn't valid", so this takes any number and
// tests it. The label does the refusing, since the input's handler isn't run for other text.
view NumberField<T: Copy + Owned>(
  label: Str,
  number: F64,
  accept: fn(F64) -> T?,
  advice: Str,
  on.enter: T,
) {
  var was_accepted = false

  fn enter(typed: F64) {
    accepted = accept(typed) else return
    @was_accepted = true
    on.enter(accepted)
  }

  fn refuse_unless_accepted() {
    if not @was_accepted { fail calls.invalid("{label}: {advice}") }
    @was_accepted = false
  }

  <label on.change={refuse_unless_accepted()}>
    {label}
    <input inputmode="decimal" value={number} on.change={enter(value)}/>
  </label>
}

view GainSettings() {
  for channel in Channel.all {
    <NumberField
      label="Counts for one g on {channel.label}"
      number={session.cleanup.gains[Int(channel)]}
      accept={Gain.of}
      advice={gain_advice}
      on.enter={session.set_gain(channel, value)}
    />
  }
}

view RestSettings() {
  <NumberField
    label="Seconds at rest"
    number={session.cleanup.rest_seconds}
    accept={RestSeconds.of}
    advice={rest_advice}
    on.enter={session.set_rest(value)}
  />
  <dl class="facts">
    for channel in Channel.all {
      <dt>"Offset on {channel.label}"</dt>
      <dd>"{figure(session.ground.offsets[Int(channel)])} cm/s²"</dd>
    }
  </dl>
}

view AzimuthSettings() {
  <NumberField
    label="X points, in degrees from north"
    number={session.cleanup.azimuth}
    accept={Azimuth.of}
    advice={azimuth_advice}
    on.enter={session.set_azimuth(value)}
  />
  <svg class="compass" viewBox="-62 -62 124 124" aria-hidden="true">
    <circle r="46"/>
    <path class="cross" d="M0,-46V46M-46,0H46"/>
    <text y="-54">"N"</text>
    <text x="55">"E"</text>
    <Needle name="X" bearing={session.cleanup.azimuth}/>
    <Needle name="Y" bearing={session.cleanup.azimuth + 90.0}/>
  </svg>
}

view Needle(name: Str, bearing: F64) {
  <g class="needle" transform="rotate({bearing})">
    <path d="M0,0V-27M-4,-22L0,-27L4,-22"/>
    <text transform="translate(0 -36) rotate({-bearing})">{name}</text>
  </g>
}

view FilterSettings() {
  live corner = session.analysis.filter.corner()

  <label>
    <span class="split-line">
      "Filter corner" <output>"{plain(@corner)} Hz ({figure(1.0 / @corner)} s)"</output>
    </span>
    <input
      type="range"
      aria-label="Filter corner"
      aria-valuetext="{plain(@corner)} Hz"
      min={lowest_choice}
      max={highest_choice}
      value={session.corner}
      on.input={session.set_corner(value)}
    />
  </label>
  <div class="segmented" role="group" aria-label="Steepness">
    for order in Order.all {
      <button aria-pressed={session.order == order} on.click={session.set_order(order)}>
        "{order.poles} poles"
      </button>
    }
  </div>
}

// Why the filter is needed at all.
view Drift(quantity: Quantity) {
  live lanes = session.unfiltered.of(quantity).lanes

  <label>
    <input
      type="checkbox"
      role="switch"
      checked={session.shows_drift}
      on.change={session.show_drift(checked)}
    />
    "Compare with no filter"
  </label>
  if session.shows_drift {
    <p class="about">"Unfiltered, the record would end at:"</p>
    <dl class="facts">
      for direction in Direction.all {
        <dt>{direction.label}</dt>
        <dd>"{figure(@lanes[Int(direction)].last() else 0.0)} {quantity.unit}"</dd>
      }
    </dl>
  }
}
