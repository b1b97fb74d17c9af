// The box round the traces, which zooms and pans them in time, and follows the pointer.
import extra/gestures
import ../session
import ../words/times { time_of }

pub const keys = "Plus and minus zoom, the arrows pan, and Shift with an arrow reads the values."

// Dragging pans. A pinch, a double click or the wheel with Ctrl zooms. Other wheels scroll the
// page.
pub view Pannable(children: view()) {
  var pointers = gestures.Pointers.new()

  fn follow(motion: gestures.Motion, width: F64) {
    if width > 0.0 {
      session.move_view((motion.x - motion.dx) / width, motion.x / width, motion.scale)
    }
  }

  fn point(event: PointerEvent) {
    if event.width > 0.0 {
      session.point_at(
        session.viewport.index_at(event.x / event.width, session.record.timeline.size)
      )
    }
  }

  <div
    class="pannable"
    role="group"
    aria-label="Traces. {keys}"
    tabindex="0"
    on.pointerdown={
      @pointers.press(event)
      point(event)
    }
    on.pointermove={
      if @pointers.move(event) is some(motion) { follow(motion, event.width) }
      point(event)
    }
    on.pointerup={@pointers.lift(event)}
    on.pointercancel={@pointers.cancel(event)}
    on.pointerleave={if not event.touch { session.point_at(none) }}
    on.dblclick={follow(gestures.Motion { x: event.x, y: event.y, scale: 2.0 }, event.width)}
    on.wheel={
      if event.ctrl or event.meta or event.dx.abs() > event.dy.abs() {
        event.prevent_default()
        follow(gestures.wheel(event), event.width)
      }
    }
    on.keydown={
      if event.key == "Escape" {
        session.point_at(none)
      } else if event.shift and event.key is "ArrowLeft" | "ArrowRight" {
        event.prevent_default()
        session.step_cursor(if event.key == "ArrowLeft" { -1 } else { 1 })
      } else if gestures.key(event, 1.0, 1.0) is some(motion) and motion.dy == 0.0 {
        event.prevent_default()
        follow(motion, 1.0)
      }
    }
  >
    children()
    <Cursor/>
  </div>
}

view Cursor() {
  index = session.cursor else return
  share = session.viewport.share_of(F64(index))

  if 0.0 <= share <= 1.0 {
    <div class="cursor" style.left="{share * 100.0}%">
      <span>{time_of(session.record.timeline, index)}</span>
    </div>
  }
}
