// The record that's open, the settings that it's processed with, and what comes of them.
import ./examples/examples { Example }
import ./motion/analysis { Analysis }
import ./motion/cleanup { Cleanup, Fill, RestSeconds }
import ./motion/filter { Choice, Order }
import ./motion/ground { Ground }
import ./motion/motion { Motion }
import ./plot/track { first_movement }
import ./plot/viewport { Viewport }
import ./record/marks { Span }
import ./record/reader { Problem, read_record }
import ./record/record { Record }
import ./record/station { Azimuth, Channel, Gain }
import ./record/strikes { Strike, with_strike }
import ./stage { Stage }
import ./work { Work }

// 0.1 Hz, which suits most strong-motion records.
const usual_corner: Choice = 7

// The example that's open, or none for the person's own record.
pub var example: Example? = :coast

// The person's own record as they left it, while they look at an example.
var set_aside: Work? = none
pub var record = read_example(:coast)

// How many times a record has been opened, so that a form can start afresh with each.
pub var openings = 0
pub var cleanup = Cleanup(@record.station)
pub var corner: Choice = usual_corner
pub var order = Order.steep
pub var stage = Stage.displacement
pub var viewport = Viewport(@record.timeline.size)

// The sample that's being pointed at.
pub var cursor: Size? = none
pub var is_replaying = false
pub var shows_drift = true

pub live ground = Ground(@record.timeline, @cleanup)
pub live analysis = Analysis(@ground, @corner, @order)
pub live unfiltered = Motion(@ground.rotated, @ground.hertz, none)

pub live has_own_record = @example is none or @set_aside is not none

// Whether the person's own record has a trim or a strike, even while an example is on show.
pub live has_own_edits = if @example is none {
  @cleanup.has_edits()
} else {
  @set_aside is some(own) and own.cleanup.has_edits()
}

pub live has_changed_settings =
  @cleanup != Cleanup(@record.station) or @corner != usual_corner or @order != :steep

pub fn set_fill(fill: Fill) { @cleanup.fill = fill }

// To keep every sample is to have no trim.
pub fn trim_to(kept: Span) {
  @cleanup.trim = if kept.size() == @record.timeline.size { none } else { kept }
}

pub fn trim_to_view() {
  size = @record.timeline.size
  trim_to(Span { from: @viewport.index_at(0.0, size), to: @viewport.index_at(1.0, size) + 1 })
}

pub fn undo_trim() { @cleanup.trim = none }

pub fn strike_out(strike: Strike) { @cleanup.strikes = with_strike(@cleanup.strikes, strike) }

pub fn undo_strike(strike: Strike) { @cleanup.strikes.retain(other => other != strike) }

pub fn set_gain(channel: Channel, gain: Gain) { @cleanup.gains[Int(channel)] = gain }

pub fn set_rest(seconds: RestSeconds) { @cleanup.rest_seconds = seconds }

pub fn set_azimuth(azimuth: Azimuth) { @cleanup.azimuth = azimuth }

pub fn set_corner(chosen: Choice) { @corner = chosen }

pub fn set_order(chosen: Order) { @order = chosen }

pub fn reset_settings() {
  @cleanup = Cleanup(@record.station)
  @corner = usual_corner
  @order = :steep
}

pub fn show(chosen: Stage) { @stage = chosen }

pub fn show_drift(is_shown: Bool) { @shows_drift = is_shown }

pub fn move_view(was_at: F64, is_at: F64, scale: F64) { @viewport.follow(was_at, is_at, scale) }

// Brings some samples into view after a step, with two seconds on each side.
pub fn inspect(after: Stage, from: Int, to: Int) {
  margin = 2.0 * @ground.hertz
  @stage = after
  @viewport.focus_on(F64(from) - margin, F64(to) + margin)
  Window.scroll_into_view("pipeline")
}

pub fn point_at(index: Size?) {
  if not @is_replaying { @cursor = index }
}

pub fn step_cursor(direction: Int) {
  point_at(@viewport.step_from(@cursor, direction, @record.timeline.size))
}

pub fn toggle_replay() { @is_replaying = not @is_replaying }

task replay {
  run while @is_replaying

  var position = F64(replay_start())
  var last_frame = await Window.next_frame()
  while position < F64(@ground.kept.to) {
    @cursor = position.to_int_clamped(0, @record.timeline.size - 1)
    now = await Window.next_frame()

    // A hidden tab gets no frames, and shouldn't skip ahead when it's shown again.
    position += min(now - last_frame, 250.0) / 1000.0 * @ground.hertz
    last_frame = now
  }

  @cursor = none
  @is_replaying = false
}

fn replay_start() -> Size {
  if @cursor is some(index) and @ground.kept.has(index) { return index }
  @ground.index_at(first_movement(@analysis.motion.of(:displacement)))
}

pub fn open_example(chosen: Example) {
  if @example == chosen { return }
  @set_aside = take_own_work()
  @example = chosen
  open(read_example(chosen))
}

// If the text can't be read, the record that's open stays as it is.
pub fn open_text(text: Str) fails Problem {
  pasted = read_record(text)
  own = take_own_work()
  @example = none
  if own is some(earlier) and earlier.carried_to(pasted) is some(work) {
    resume(work)
  } else {
    open(pasted)
  }
}

pub fn return_to_own_record() {
  own = @set_aside.take() else return
  @example = none
  resume(own)
}

fn take_own_work() -> Work? {
  if @example is not none { return @set_aside.take() }
  Work { record: @record, cleanup: @cleanup, corner: @corner, order: @order }
}

fn resume(take work: Work) {
  open(work.record)
  @cleanup = work.cleanup
  @corner = work.corner
  @order = work.order
}

// Nothing carries over, since one station's calibration would be wrong for another.
fn open(take opened: Record) {
  @record = opened
  @openings += 1
  @viewport = Viewport(@record.timeline.size)
  @cursor = none
  @is_replaying = false
  reset_settings()
}

fn read_example(chosen: Example) -> Record {
  parsed = read_record(chosen.text()) catch problem {
    panic("an example can't be read: {problem.message}")
  }

  Record { ..parsed, is_simulated: true }
}
