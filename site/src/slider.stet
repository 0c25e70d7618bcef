// A slider that a scroll leaves alone. A browser moves its own as soon as a finger lands on it,
// before it knows whether that finger has come to scroll.
import browser

// A finger is `undecided` until it lifts, moves along the slider or scrolls the page. Until then,
// the number that it's on is held back.
type Grip = free | undecided(x: F64, y: F64) | scrolling

pub view Slider(number: Int, on.slide: Int, on.finish, ...input) {
  var grip = Grip.free
  var held_back: Int? = none

  fn follow_fingers(slider: HTMLInputElement) {
    slider.on_touchstart(event => land(event), passive: true)
    slider.on_touchmove(event => move(event), passive: true)
    slider.on_touchend(_ => lift(), passive: true)
    slider.on_touchcancel(_ => @grip = :free, passive: true)
  }

  fn land(event: TouchEvent) {
    finger = event.changed_touches.first() else return
    @grip = :undecided(finger.client_x, finger.client_y)
    @held_back = none
  }

  // A browser reports no move until the finger has gone far enough to tell which way.
  fn move(event: TouchEvent) {
    :undecided(x, y) = @grip else return
    finger = event.changed_touches.first() else return
    if (finger.client_x - x).abs() > (finger.client_y - y).abs() { let_through() }
  }

  fn lift() {
    let_through()
    on.finish()
  }

  // The browser has already moved the thumb, so that's put back before it's drawn.
  fn hold_back(wanted: Int, event: Event?) {
    @held_back = wanted
    if event?.target?.as<HTMLInputElement>() is some(slider) { slider.value = "{number}" }
  }

  fn let_through() {
    if @grip is :undecided(_, _) and @held_back is some(wanted) { on.slide(wanted) }
    @grip = :free
  }

  <input
    type="range"
    value={number}
    on.mount={follow_fingers(element)}
    on.input={
      if @grip is :free {
        on.slide(value)
      } else {
        hold_back(value, browser.event_of(event.handle))
      }
    }
    on.change={on.finish()}
    // There's no change event for a slide that's interrupted, or that ends where it began.
    on.pointerup={on.finish()}
    on.pointercancel={
      if @grip is :undecided(_, _) { @grip = :scrolling }
      on.finish()
    }
    ...
  />
}
