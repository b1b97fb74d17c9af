// The record that's open, the settings that it's processed with, and what comes of them.
import ./examples/examples { Example }
import ./motion/analysis { Analysis }
import ./motion/cleanup { Fill, RestSeconds }
import ./motion/filter { Choice, Order }
import ./motion/ground { Ground }
import ./motion/motion { Motion }
import ./plot/track { first_movement }
import ./plot/viewport { Viewport }
import ./record/marks { Span }
import ./record/reader { Problem, read_record }
import ./record/record { Record }
import ./record/station { Azimuth, Channel, Gain }
import ./record/strikes { Strike, with_strike }
import ./stage { Stage }
import ./work { Settings, Work }

// The example that's open, or none for the person's own record.
pub var example: Example? = :coast

// The record that's on show, with its settings.
var work = Work(read_example(:coast))

// The person's own record as they left it, while they look at an example.
var set_aside: Work? = none

// How many times a record has been opened, so that a form can start afresh with each.
pub var openings = 0
pub var stage = Stage.displacement
pub var viewport = Viewport(@work.record.timeline.size)

// The sample that's being pointed at.
pub var cursor: Size? = none
pub var is_replaying = false
pub var shows_drift = true

// What reads one of these is left alone when another part of the work changes.
pub live record = @work.record
pub live cleanup = @work.settings.cleanup
pub live corner = @work.settings.corner
pub live order = @work.settings.order

pub live ground = Ground(@record.timeline, @cleanup)
pub live analysis = Analysis(@ground, @corner, @order)
pub live unfiltered = Motion(@ground.rotated, @ground.hertz, none)

// The person's own record, whether it's on show or set aside.
live own_work: Work? = if @example is none { @work } else { @set_aside }
pub live has_own_record = @own_work is not none
pub live has_own_edits = @own_work is some(own) and own.settings.cleanup.has_edits()
pub live has_changed_settings = @work.settings != Settings(@record.station)

pub fn set_fill(fill: Fill) { @work.settings.cleanup.fill = fill }

// To keep every sample is to have no trim.
pub fn trim_to(kept: Span) {
  @work.settings.cleanup.trim = if kept.size() == @record.timeline.size { none } else { kept }
}

pub fn trim_to_view() {
  size = @record.timeline.size
  trim_to(Span { from: @viewport.index_at(0.0, size), to: @viewport.index_at(1.0, size) + 1 })
}

pub fn undo_trim() { @work.settings.cleanup.trim = none }

pub fn strike_out(strike: Strike) {
  @work.settings.cleanup.strikes = with_strike(@cleanup.strikes, strike)
}

pub fn undo_strike(strike: Strike) {
  @work.settings.cleanup.strikes.retain(other => other != strike)
}

pub fn set_gain(channel: Channel, gain: Gain) { @work.settings.cleanup.gains[Int(channel)] = gain }

pub fn set_rest(seconds: RestSeconds) { @work.settings.cleanup.rest_seconds = seconds }

pub fn set_azimuth(azimuth: Azimuth) { @work.settings.cleanup.azimuth = azimuth }

pub fn set_corner(chosen: Choice) { @work.settings.corner = chosen }

pub fn set_order(chosen: Order) { @work.settings.order = chosen }

pub fn reset_settings() { @work.settings = Settings(@record.station) }

pub fn show(chosen: Stage) { @stage = chosen }

pub fn show_drift(is_shown: Bool) { @shows_drift = is_shown }

pub fn move_view(was_at: F64, is_at: F64, scale: F64) { @viewport.follow(was_at, is_at, scale) }

// Brings some samples into view after a step, with two seconds on each side.
pub fn inspect(after: Stage, from: Int, to: Int) {
  margin = 2.0 * @ground.hertz
  @stage = after
  @viewport.focus_on(F64(from) - margin, F64(to) + margin)
  Window.scroll_into_view("pipeline")
}

pub fn point_at(index: Size?) {
  if not @is_replaying { @cursor = index }
}

pub fn step_cursor(direction: Int) {
  point_at(@viewport.step_from(@cursor, direction, @record.timeline.size))
}

pub fn toggle_replay() { @is_replaying = not @is_replaying }

task replay {
  run while @is_replaying

  var position = F64(replay_start())
  var last_frame = await Window.next_frame()
  while position < F64(@ground.kept.to) {
    @cursor = position.to_int_clamped(0, @record.timeline.size - 1)
    now = await Window.next_frame()

    // A hidden tab gets no frames, and shouldn't skip ahead when it's shown again.
    position += min(now - last_frame, 250.0) / 1000.0 * @ground.hertz
    last_frame = now
  }

  @cursor = none
  @is_replaying = false
}

fn replay_start() -> Size {
  if @cursor is some(index) and @ground.kept.has(index) { return index }
  @ground.index_at(first_movement(@analysis.motion.of(:displacement)))
}

pub fn open_example(chosen: Example) {
  if @example == chosen { return }
  @set_aside = @own_work
  @example = chosen
  open(Work(read_example(chosen)))
}

// If the text can't be read, the record that's open stays as it is.
pub fn open_text(text: Str) fails Problem {
  pasted = read_record(text)
  open_as_own(@own_work?.carried_to(pasted) else Work(pasted))
}

pub fn return_to_own_record() {
  if @set_aside.take() is some(own) { open_as_own(own) }
}

fn open_as_own(take own: Work) {
  @example = none
  @set_aside = none
  open(own)
}

fn open(take opened: Work) {
  @work = opened
  @openings += 1
  @viewport = Viewport(@record.timeline.size)
  @cursor = none
  @is_replaying = false
}

fn read_example(chosen: Example) -> Record {
  parsed = read_record(chosen.text()) catch problem {
    panic("an example can't be read: {problem.message}")
  }

  Record { ..parsed, is_simulated: true }
}
