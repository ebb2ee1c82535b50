// Links to made logs. A log's code is all that comes after the `#`.
import browser
import router
import widgets/dialog { Dialog }
import ./commands
import ./game
import ./puzzles/code { Code }
import ./puzzles/puzzle { Puzzle }

data Shared { name: Text, link: Text, is_copied: Bool? = none }

var shared: Shared? = none

fn page_address() -> Text { router.url.cut('#').0 }

task open_link {
  restart on router.fragment()

  text = router.fragment()
  if text.is_empty() { return }
  @shared = none
  commands.open_link(if Code.from_text(text) is some(code) { game.linked_log(code) } else { none })

  // Otherwise a reload would open it again.
  router.replace(Href.on_this_site(page_address()) else "/")
}

pub action copy_link(puzzle: Puzzle) {
  restart if running

  :made(id) = puzzle.id else return
  code = game.latest_code(id)
  showing = Shared {
    name: game.progress.title(puzzle),
    link: "{window.origin}{page_address()}#{code.code}",
  }

  @shared = showing
  is_copied = await Clipboard.write(showing.link)
  if @shared is not none { @shared = Shared { ..showing, is_copied } }
}

pub view LinkDialog() {
  showing = @shared else return

  <Dialog class="leaflet sending" aria-label="Send this log" on.close={@shared = none}>
    <h2>"Send “{showing.name}” to a friend"</h2>
    <p role="status">
      match showing.is_copied {
        some(true) => "The link is copied. "
        some(false) => "This browser wouldn't copy the link, so copy it by hand. "
        none => {}
      }
      "It holds the whole log and its elder's way, but none of your progress."
    </p>
    <textarea
      aria-label="Link"
      readonly
      value={showing.link}
      on.mount={element.select()}
    ></textarea>
    <button class="primary" on.click={@shared = none}>"Done"</button>
  </Dialog>
}
