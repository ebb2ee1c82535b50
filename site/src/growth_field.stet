// The maker's field for growth. What's typed counts at Enter, when the focus leaves, or as the next
// press begins. A finger only moves the focus as it lifts, and never does if it drags.
import browser
import ./game
import ./hand
import ./rules/design { Allowance }

// This is none unless it has yet to count.
var typed: Text? = none

// Whether growth has been refused since the latest press or key began.
pub var was_just_refused = false

// Returns true once for each refusal, since a screen reader's next click may come with no press.
pub fn stops_command() -> Bool { replace(edit @was_just_refused, false) }

pub view GrowthField() {
  // These hear a press before whatever it lands on does. They leave the focus alone, since closing
  // a phone's keyboard would move the log under the finger.
  task count_before_presses {
    on_exit(() => {
      @typed = none
      @was_just_refused = false
    })

    window.on_keydown(_ => @was_just_refused = false, capture: true)
    window.on_pointerdown(event => begin_press(event.target?.as<Element>()?.id), capture: true)
    await until false
  }

  <label class="allowance">
    "Growth"
    <input
      id="allowance"
      inputmode="numeric"
      autocomplete="off"
      value={@typed else "{game.design.growth}"}
      on.input={@typed = value}
      on.keydown.enter={count_typed()}
      on.blur={count_typed()}
    />
  </label>
}

fn begin_press(target_id: Text?) {
  @was_just_refused = false
  if target_id != "allowance" { count_typed() }
}

fn count_typed() {
  text = @typed.take() else return
  growth = Allowance.of(text.trim().to_int() else 0)
  @was_just_refused = growth is none
  if growth is some(allowed) { hand.edit_draft(:growth(allowed)) } else { hand.refuse(:growth) }
}
