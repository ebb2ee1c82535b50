// The game in progress.
import storage
import ./play { Play }
import ./progress { Progress }
import ./puzzles/puzzle { LogNumber, Puzzle }
import ./rules/change { Change }

live saved = storage.slot("progress", Progress {}, on.outside_change: follow_other_tab())
pub live progress = @saved.value

var play = Play(Puzzle(@progress.current), @progress)

// The network that's being played is the one that a reload would bring back.
tested claim @play.network == @progress.network_in(@play.puzzle)

pub live puzzle = @play.puzzle
pub live network = @play.network
pub live hunt = @play.hunt
pub live is_showing_elder = @play.is_showing_elder
pub live can_undo = @play.history.can_undo()
pub live can_redo = @play.history.can_redo()

pub live is_first_move = @puzzle.number == 1 and @network.strands.is_empty()
pub live is_growing = @hunt is none
pub live is_hunting = @play.is_hunting()
pub live verdict = @play.verdict()
pub live network_on_show = @play.network_on_show()

pub fn open_log(number: LogNumber) {
  keep_growing()
  if number == @puzzle.number { return }
  @play = Play(Puzzle(number), @progress)
  @saved.change(it => it.current = number)
}

fn follow_other_tab() {
  theirs = Play(@puzzle, @progress)
  if theirs.network != @network { @play = theirs }
}

// A save first takes in any that this tab has missed, which would replace a play that had already
// moved on. So this comes before each move that will be saved.
fn catch_up() { @saved.read_again() }

// `move` returns whether it changed the network.
fn move_and_save(move: fn(edit Play) -> Bool) {
  catch_up()
  if not move(edit @play) { return }
  (number, strands) = (@puzzle.number, @network.strands)
  @saved.change(it => it.keep_strands(number, strands))
}

pub fn change_network(change: Change) { move_and_save(it => it.change_network(change)) }

pub fn undo_change() { move_and_save(it => it.undo()) }

pub fn redo_change() { move_and_save(it => it.redo()) }

pub fn release_slugs() {
  catch_up()
  score = @play.release_slugs()
  (number, stars) = (@puzzle.number, score.stars(@puzzle.target))
  @saved.change(it => it.keep_best(number, score.points(), stars))
  if prefers_stillness() { skip_hunt() }
}

pub fn skip_hunt() { @play.skip_hunt() }

pub fn keep_growing() { @play.keep_growing() }

pub fn toggle_elder() { @play.toggle_elder() }

pub fn prefers_stillness() -> Bool { Window.matches_media("(prefers-reduced-motion: reduce)") }

task play_hunt {
  run while @is_hunting

  var last_frame = await Window.next_frame()
  loop {
    now = await Window.next_frame()

    // A hidden tab gets no frames, so a long gap counts as a short one.
    @play.advance_hunt(min(now - last_frame, 150.0) / 1000.0)
    last_frame = now
  }
}
