// A row with a slider in it. A browser moves the thumb as soon as a finger lands, even one that has
// come to scroll, so this tells a setting from a stray touch.
import browser

// A finger may move this many pixels, and still be tapping.
const wobble = 15.0

type Finger = off | tapping(x: F64, y: F64) | dragging | stray

// `on.slide` hears each move by mouse or keyboard, and never one by finger. `on.let_go` hears the
// end of those, and a finger that lifts after a tap or a sideways drag. On `on.stray`, the thumb
// has to be put back.
pub view SliderRow(children: view(), on.slide, on.let_go, on.stray, ...div) {
  var finger = Finger.off

  fn land(touch: TouchEvent) {
    first = touch.touches[0]

    // The only touch that isn't `cancelable` is one that lands on a gliding list, to stop it.
    @finger = if touch.cancelable { :tapping(first.client_x, first.client_y) } else { :stray }
  }

  fn move_to(x: F64, y: F64) {
    :tapping(from_x, from_y) = @finger else return
    (across, down) = ((x - from_x).abs(), (y - from_y).abs())
    if max(across, down) <= wobble { return }
    if across >= down { @finger = :dragging } else { stray() }
  }

  fn stray() {
    if @finger is :off { return }
    @finger = :stray
    on.stray()
  }

  fn lift() {
    if @finger is :tapping(_, _) | :dragging { on.let_go() }
    @finger = :off
  }

  fn follow_fingers(row: HTMLElement) {
    row.on_touchstart(touch => land(touch))

    // A second finger may be anywhere.
    document.on_touchstart(touch => if touch.touches.size > 1 { stray() })
    document.on_touchend(touch => if touch.touches.is_empty() { lift() })
    document.on_touchcancel(touch => {
      stray()
      if touch.touches.is_empty() { lift() }
    })
  }

  <div
    on.mount={follow_fingers(element)}
    on.pointermove={if event.touch { move_to(event.client_x, event.client_y) }}
    on.pointercancel={stray()}
    on.input={if @finger is :off { on.slide() } else if @finger is :stray { on.stray() }}
    on.change={if @finger is :off { on.let_go() }}
    ...
  >
    children()
  </div>
}
