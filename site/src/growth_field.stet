// The maker's field for growth. What's typed counts at Enter, when the focus leaves, or as the next
// press begins. A finger only moves the focus as it lifts, and never does if it drags.
import browser
import ./editor
import ./game

// This is none unless it has yet to count.
var typed: Text? = none

pub view GrowthField() {
  // These hear a press before whatever it lands on does. They leave the focus alone, since closing
  // a phone's keyboard would move the log under the finger.
  task count_before_presses {
    on_exit(() => {
      @typed = none
      editor.allow_next_press()
    })

    window.on_keydown(_ => editor.allow_next_press(), capture: true)
    window.on_pointerdown(event => begin_press(event.target?.as<Element>()?.id), capture: true)
    await until false
  }

  <label class="allowance">
    "Growth"
    <input
      id="allowance"
      inputmode="numeric"
      autocomplete="off"
      value={@typed else "{game.design.growth}"}
      on.input={@typed = value}
      on.keydown.enter={count_typed()}
      on.blur={count_typed()}
    />
  </label>
}

fn begin_press(target_id: Text?) {
  editor.allow_next_press()
  if target_id != "allowance" { count_typed() }
}

fn count_typed() {
  if @typed.take() is some(text) { editor.set_growth(text) }
}
