// A drag along a track, which Escape cancels. Handles and the empty track both go by this.
import page
import extra/sortable/dragging { Point }
import ../state/runs

// The moment on the timeline that's this far from the window's left edge.
pub fn time_at(client_x: F64) -> F64 {
  box = page.rect("#axis") else panic("the timeline isn't drawn")
  (client_x - box.x) / box.width * F64(runs.scale.span)
}

// What was pressed, and where in the window.
pub data Press<T> { subject: T, at: Point }

// `on.follow` comes as a press becomes a drag, and at each move. `on.end` comes however the drag
// ends, and after any `on.drop`.
pub helper track_drag<T: Owned + Copy>(on.follow, on.drop, on.end) {
  // It's none until a press has become a drag.
  pub var press: Press<T>? = none

  live drag = dragging.drag<Press<T>>(
    on.lift: lift(value),
    on.follow: on.follow(),
    on.drop: drop(),
    on.cancel: end(),
  )

  pub live pointer = @drag.pointer

  pub fn begin(subject: T, event: PointerEvent) {
    at = Point { x: event.client_x, y: event.client_y }
    @drag.begin(Press { subject, at }, event.handle, on_handle: true)
  }

  pub fn cancel() {
    @drag.stop()
    end()
  }

  fn lift(lifted: Press<T>) {
    @press = lifted
    on.follow()
  }

  fn drop() {
    on.drop()
    end()
  }

  fn end() {
    @press = none
    on.end()
  }

  task cancel_at_escape {
    run while @press is not none

    await Window.wait_for_key("Escape")
    cancel()
  }
}
