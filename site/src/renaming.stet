// The dialog that asks for a made log's new name.
import browser
import widgets/dialog { Dialog }
import ./game
import ./progress { RenameRefusal }
import ./puzzles/puzzle { MadeId }
import ./words

// `on.gone` comes before `on.close` if another tab had removed the log.
pub view RenameDialog(id: MadeId, name: Str, on.close, on.gone) {
  var typed = Text(name)
  var refusal: RenameRefusal? = none

  fn save() {
    @refusal = game.rename_log(id, @typed)
    if @refusal == :gone { on.gone() }
    if @refusal is none or @refusal == :gone { on.close() } else { Window.focus("new-name") }
  }

  <Dialog class="leaflet renaming" aria-label="Rename this log" on.close={on.close()}>
    <h2>"Rename this log"</h2>
    <form on.submit={save()}>
      <label>
        "New name"
        <input
          id="new-name"
          autocomplete="off"
          aria-describedby="name-refusal"
          aria-invalid={@refusal is not none}
          value={edit @typed}
          on.input={@refusal = none}
          on.mount={element.select()}
        />
      </label>
      <p id="name-refusal" role="alert">
        if @refusal is some(refusal) { "{words.why_not_renamed(refusal)}" }
      </p>
      <footer>
        <button type="button" on.click={on.close()}>"Cancel"</button>
        <button class="primary">"Save"</button>
      </footer>
    </form>
  </Dialog>
}
