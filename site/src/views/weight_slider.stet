// The slider beside the weight's field. It sets the weight only when the foreman means it to.
import ../rules/questions
import ../rules/wagon { max_tonnes, min_tonnes }

// A finger or a pen that's on the slider: where it landed, and what the field said then.
data Stroke { x: F64, y: F64, typed: Text, is_sideways: Bool = false }

pub view WeightSlider(edit typed: Text) {
  // The slider appears where the last question's buttons were. Stet drops the second half of a
  // double click or tap, but by then it would have moved the slider.
  var is_settling = true
  task settle {
    await sleep(500ms)
    @is_settling = false
  }

  // The browser moves the slider to a finger before it knows whether that's come to scroll, so the
  // slider only counts once the finger has gone sideways.
  var stroke: Stroke? = none

  fn land(at: PointerEvent) {
    @stroke = if at.touch or at.pen { Stroke { x: at.x, y: at.y, typed: @typed } } else { none }
  }

  fn follow(to: PointerEvent) {
    if edit @stroke is some(it) and (to.x - it.x).abs() > (to.y - it.y).abs() {
      it.is_sideways = true
    }
  }

  // The browser has taken the stroke for a scroll, though it may go on moving the slider until the
  // finger lifts.
  fn take_back() {
    scroll = @stroke else return
    @typed = scroll.typed
    @stroke = Stroke { ..scroll, is_sideways: false }
  }

  <input
    type="range"
    aria-label="Weight slider"
    min={min_tonnes}
    max={max_tonnes}
    value={questions.read_tonnes(@typed)?.to_int(:half_up) else min_tonnes}
    class.settling={@is_settling}
    on.input={if @stroke?.is_sideways else true { @typed = "{value}" }}
    on.pointerdown={land(event)}
    on.pointermove={follow(event)}
    on.pointercancel={take_back()}
    on.pointerup={@stroke = none}
    on.touchend={@stroke = none}
    on.touchcancel={@stroke = none}
  />
}
