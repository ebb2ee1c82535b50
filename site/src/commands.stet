// Each button and each shortcut runs one of these, so the two always agree on what's allowed.
import widgets/shortcuts
import ./game
import ./hand
import ./puzzles/puzzle { Puzzle }
import ./rules/design { Brush }

pub table Command | label: Str            | keys: shortcuts.Keys {
  grow            | "Grow"                | "g"
  prune           | "Prune"               | "p"
  undo            | "Undo"                | "mod+z"
  redo            | "Redo"                | "mod+shift+z"
  clear           | "Clear the log"       | ""
  back_to_best    | "Back to my best"     | "b"
  release         | "Release the slug"    | "s"
  skip            | "Skip"                | ""
  keep_growing    | "Keep growing"        | ""
  show_elder      | "Elder's way"         | ""
  next_log        | "Next log"            | ""
  choose_log      | "Choose a log"        | "l"
  make_log        | "Make a log"          | ""
  start_from_log  | "Start from this log" | ""
  try_draft       | "Try it"              | "t"
  stop_trying     | "Edit"                | "e"
  finish          | "Finish"              | ""
  help            | "How to play"         | "?"
  cancel          | "Drop the thread"     | "escape"
}

pub type Popup = forest | help

pub var popup: Popup? = none
var listener = shortcuts.Listener()

pub const with_keys = Command.all
  .filter(command => command.keys != "")
  .map(id => shortcuts.Command { id, label: id.label, keys: id.keys })

pub table brush_label(brush: Brush) -> Str {
  :soft      => "Soft"
  :firm      => "Firm"
  :heartwood => "Heartwood"
  :knot      => "Knot"
  :food      => "Food"
  :mushroom  => "Mushroom"
  :remove    => "Remove"
}

const brush_keys =
  Brush.all.map(id => shortcuts.Command { id, label: brush_label(id), keys: "{Int(id) + 1}" })

pub fn is_allowed(command: Command) -> Bool {
  match command {
    :undo => game.hunt is none and game.can_undo
    :redo => game.hunt is none and game.can_redo
    :clear | :release => game.is_growing and not game.network.strands.is_empty()
    :back_to_best => game.is_growing and game.can_go_back_to_best
    :skip => game.is_hunting
    :keep_growing => game.verdict is not none
    :show_elder | :next_log => game.verdict is not none and game.mode == :playing
    :try_draft => game.is_editing and game.design.lacks().is_empty()
    :stop_trying => game.mode == :trying

    // The try has been recorded by then, and the button would give away how it ends.
    :finish => game.can_finish and not game.is_hunting
    :choose_log | :make_log | :start_from_log | :help => true
    :grow | :prune => game.is_growing
    :cancel => game.hunt is none
  }
}

pub fn run(command: Command) {
  if not is_allowed(command) { return }
  hand.cancel()
  match command {
    :grow => hand.pick_up(:grow)
    :prune => hand.pick_up(:prune)
    :undo => game.undo_change()
    :redo => game.redo_change()
    :clear => {
      game.change_network(:clear)
      hand.pick_up(:grow)
    }
    :back_to_best => {
      game.go_back_to_best()

      // The button is now disabled, so it can't keep the focus.
      Window.focus("log")
    }
    :release => game.release_slugs()
    :skip => game.skip_hunt()
    :keep_growing => {
      game.keep_growing()
      Window.focus("log")
    }
    :show_elder => game.toggle_elder()
    :next_log => match game.progress.log_after(game.puzzle.id) {
      some(next) => open_log(next)
      none => @popup = :forest
    }
    :choose_log => @popup = :forest
    :make_log | :stop_trying => {
      game.open_maker()
      show_log()
    }
    :start_from_log => {
      game.start_from_log()
      show_log()
    }
    :try_draft => {
      game.try_draft()
      show_log()
    }
    :finish => {
      game.finish_draft()
      show_log()
    }
    :help => @popup = :help
    :cancel => {}
  }
}

pub fn open_log(puzzle: Puzzle) {
  hand.cancel()
  game.open_log(puzzle)
  show_log()
}

fn show_log() {
  close_popup()
  hand.pick_up(:grow)
  Window.focus("log")
}

pub fn pick_brush(brush: Brush) {
  hand.cancel()
  hand.pick_brush(brush)
}

// `linked` is none if the link couldn't be read. It may have been pasted into a tab that's in use.
pub fn open_link(linked: Puzzle?) {
  close_popup()
  hand.cancel()
  puzzle = linked else return game.refuse_link()
  hand.pick_up(:grow)
  game.open_log(puzzle)
}

pub fn close_popup() { @popup = none }

pub fn press_key(event: KeyEvent) {
  if command_for(event) is some(command) { return run(command) }
  if game.is_editing and brush_for(event) is some(brush) { pick_brush(brush) }
}

fn command_for(event: KeyEvent) -> Command? { @listener.press(event, with_keys) }

fn brush_for(event: KeyEvent) -> Brush? { @listener.press(event, brush_keys) }
