// The progress that's kept in the browser, which every tab shares.
import json
import storage
import widgets/toasts
import ./progress { Progress }
import ./salvage { salvage }

const save_key = "progress"

// The slot doesn't take in a save that's damaged, or any save while its own last one has failed.
// Such a save is a stray.
data Stray {
  text: Text,
  // What can be read of it stands in for the slot's value, until the slot is next given one.
  stand_in: Progress?,
}

fn Stray.new(text: Str) -> Stray { Stray { text, stand_in: salvage(text) } }

// `on.news` runs whenever another tab may have changed `progress`, and `on.damage` runs for each
// damaged save that turns up once the page is open.
pub helper shared_progress(on.news, on.damage) {
  // The slot's own notice would only tell of the first in a run of failures.
  live slot =
    storage.slot(save_key, Progress {}, shows_notice: false, on.outside_change: pass_on_news())

  live other_tabs = storage.watch(save_key, on.outside_change: catch_up())
  var stray = stray_text().map(text => Stray(text))

  // Each save that fails brings the warning back, and it lasts until it's dismissed or one works.
  var is_warning = false

  pub live progress = @stray?.stand_in else @slot.value
  pub live is_damaged = @slot.is_unreadable

  // Takes in any save that this tab has missed, as it does while it's frozen in the background.
  pub fn catch_up() {
    @slot.read_again()
    pass_on_news()
  }

  // Changes `progress`, and saves it if there's room.
  pub fn change<Result: Owned>(make_change: pure fn(edit Progress) -> Result) -> Result {
    // Keep the `take`. Without it the compiler stops sharing maps between copies of a Progress, and
    // each move copies the whole save.
    if edit @stray is some(stray) and stray.stand_in.take() is some(stand_in) {
      var mended = copy stand_in
      answer = make_change(edit mended)
      write_over(copy stray.text, mended)
      return answer
    }

    answer = @slot.change(it => make_change(edit it))
    note_slots_save()
    answer
  }

  fn write_over(text: Text, mended: Progress) {
    if @slot.found != mended or @slot.has_failed {
      @slot.set(mended)
      return note_slots_save()
    }

    // The slot would skip this value, as the last one that it could read, and leave the damage.
    @stray = Stray { text, stand_in: mended }
    is_saved = set_aside(text) and Storage.set(:local, save_key, json.encode(mended))
    @is_warning = not is_saved
    catch_up()
  }

  fn note_slots_save() {
    @stray = stray_text().map(text => Stray { text, stand_in: none })
    @is_warning = @slot.has_failed
  }

  fn stray_text() -> Text? {
    if not @slot.is_unreadable and not @slot.has_failed { return none }
    Storage.get(:local, save_key) else "\{}"
  }

  fn pass_on_news() {
    found = stray_text()
    if found != @stray?.text {
      @stray = found.map(text => Stray(text))
      if found is some(text) and json.try_decode<Progress>(text) is none { on.damage() }
    }

    on.news()
  }

  task warn_of_failed_save {
    run while @is_warning

    _ = await toasts.show_with_button(
      "Your changes couldn't be saved on this device.",
      "Dismiss",
      kind: :error,
      duration: 0s,
    )
    @is_warning = false
  }
}

// Keeps a damaged save as the slot does before it writes over one: under "progress.unread", or else
// "progress.unread.2" and so on. Returns false if there's no room.
fn set_aside(damaged: Str) -> Bool {
  var key = "{save_key}.unread", number = 1
  while Storage.get(:local, key) is some(there) {
    if there == damaged { return true }
    number += 1
    key = "{save_key}.unread.{number}"
  }

  Storage.set(:local, key, damaged)
}
