// Each button and each shortcut runs one of these, so the two always agree on what's allowed.
import widgets/shortcuts
import ./game
import ./hand

pub table Command | label: Str         | keys: shortcuts.Keys {
  release         | "Release the slug" | "s"
  skip            | "Skip"             | ""
  keep_growing    | "Keep growing"     | ""
  cancel          | "Drop the thread"  | "escape"
}

var listener = shortcuts.Listener()

pub const with_keys = Command.all
  .filter(command => command.keys != "")
  .map(id => shortcuts.Command { id, label: id.label, keys: id.keys })

pub fn is_allowed(command: Command) -> Bool {
  match command {
    :release => game.is_growing and not game.network.strands.is_empty()
    :skip => game.is_hunting
    :keep_growing => not game.is_growing
    :cancel => game.is_growing
  }
}

pub fn run(command: Command) {
  if not is_allowed(command) { return }
  hand.cancel()
  match command {
    :release => game.release_slugs()
    :skip => game.skip_hunt()
    :keep_growing => game.keep_growing()
    :cancel => {}
  }
}

pub fn press_key(event: KeyEvent) {
  if @listener.press(event, with_keys) is some(command) { run(command) }
}
