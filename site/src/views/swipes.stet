// Tells a finger that's dragging a control from one that's scrolling the page. A browser moves a
// slider as soon as it's touched, before it knows which that is.
import browser

// By this many pixels, a browser has chosen whether to scroll.
const telling_distance = 16.0

// A tap can wobble this far up or down.
const wobble = 4.0

type Phase = free | unsure(x: F64, y: F64) | scrolling

// A control that's at `current` gives each new value to `offer`. It comes out of `on.drag` at once
// from a mouse or a key, from a finger once that has gone sideways or tapped, and never from a
// scroll. A drag that the browser interrupts is put back.
pub helper gesture<T: Copy + Owned>(current: T, on.drag: T) {
  var phase = Phase.free
  var before: T? = none
  var waiting: T? = none
  var may_tap = true

  pub fn offer(value: T) {
    match @phase {
      :free => on.drag(value)
      :unsure(_, _) => @waiting = value
      :scrolling => {}
    }
  }

  pub fn press(at: PointerEvent) {
    @phase = if at.touch or at.pen { :unsure(at.client_x, at.client_y) } else { :free }
    (@before, @waiting, @may_tap) = (current, none, true)
  }

  // A finger that stops a moving page isn't tapping. The browser won't let its touch be canceled.
  pub fn touch(start: Event?) { @may_tap = start?.cancelable != false }

  pub fn move(to: PointerEvent) { choose(to, telling_distance) }

  pub fn lift(at: PointerEvent) {
    if @may_tap { choose(at, 0.0) }
    end()
  }

  fn choose(at: PointerEvent, least_distance: F64) {
    :unsure(x, y) = @phase else return
    (across, down) = ((at.client_x - x).abs(), (at.client_y - y).abs())
    if across.hypot(down) < least_distance { return }

    @phase = if down < max(across, wobble) { :free } else { :scrolling }
    if @waiting is some(value) { offer(value) }
  }

  // A slider goes on following the finger after this, until the touch ends.
  pub fn cancel() {
    if @before is some(value) { offer(value) }
    @phase = :scrolling
  }

  pub fn end() { @phase = :free }
}

// A box that is, or holds, the control that offers its values to `gesture`.
pub view Sideways<T: Copy + Owned>(gesture: gesture<T>, children: view(), ...div) {
  <div
    on.pointerdown={gesture.press(event)}
    on.touchstart={gesture.touch(event_of(event.handle))}
    on.pointermove={gesture.move(event)}
    on.pointerup={gesture.lift(event)}
    on.pointercancel={gesture.cancel()}
    on.touchend={gesture.end()}
    on.touchcancel={gesture.end()}
    ...
  >
    children()
  </div>
}
