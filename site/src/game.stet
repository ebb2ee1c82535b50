// The game in progress.
import storage
import extra/undo { History }
import ./hunt { Act, Hunt }
import ./progress { Progress }
import ./puzzles/puzzle { LogNumber, Puzzle }
import ./rules/lattice { Pore }
import ./rules/network { Network }
import ./rules/score { attack }

live saved = storage.slot("progress", Progress {}, on.outside_change: follow_other_tab())
pub live progress = @saved.value

pub var puzzle = Puzzle(@progress.current)
pub var network = @progress.network_in(@puzzle)
pub var history = History<Network>.new(max_steps: 200)

// This is none while the player is growing. The slugs never change the network itself.
pub var hunt: Hunt? = none
pub var is_showing_elder = false

pub live is_first_move = @puzzle.number == 1 and @network.strands.is_empty()
pub live is_growing = @hunt is none
pub live is_hunting = @hunt is some(hunt) and not hunt.has_reached(:finished)
pub live verdict = if @is_hunting { none } else { @hunt?.attack }

pub fn open_log(number: LogNumber) {
  keep_growing()
  if number == @puzzle.number { return }
  @puzzle = Puzzle(number)
  @network = @progress.network_in(@puzzle)
  @history.clear()
  @saved.change(it => it.current = number)
}

fn follow_other_tab() {
  theirs = @progress.network_in(@puzzle)
  if theirs == @network { return }
  @network = theirs
  @history.clear()
  keep_growing()
}

fn save_network() {
  (number, strands) = (@puzzle.number, @network.strands)
  @saved.change(it => it.keep_strands(number, strands))
}

pub fn change_network(changed: Network) {
  if changed == @network { return }
  @history.record(@network)
  @network = changed
  save_network()
}

pub fn prune_around(pore: Pore) {
  var pruned = copy @network
  for strand in @network.strands {
    if strand.touches(pore) { pruned.prune(strand) }
  }

  change_network(pruned)
}

pub fn undo_change() {
  if @history.undo(edit @network) { save_network() }
}

pub fn redo_change() {
  if @history.redo(edit @network) { save_network() }
}

pub fn clear() { change_network(Network(@puzzle.level)) }

pub fn release_slugs() {
  outcome = attack(@network)
  (number, stars) = (@puzzle.number, outcome.score.stars(@puzzle.target))
  @saved.change(it => it.keep_best(number, outcome.score.points(), stars))
  @hunt = Hunt { attack: outcome }
  if prefers_stillness() { skip_hunt() }
}

pub fn skip_hunt() {
  if edit @hunt is some(hunt) { hunt.seconds = Act.finished.start }
}

pub fn keep_growing() {
  @hunt = none
  @is_showing_elder = false
}

pub fn toggle_elder() { @is_showing_elder = not @is_showing_elder }

pub fn prefers_stillness() -> Bool { Window.matches_media("(prefers-reduced-motion: reduce)") }

task play_hunt {
  run while @is_hunting

  var last_frame = await Window.next_frame()
  loop {
    now = await Window.next_frame()

    // A hidden tab gets no frames, so a long gap counts as a short one.
    if edit @hunt is some(hunt) { hunt.seconds += min(now - last_frame, 150.0) / 1000.0 }
    last_frame = now
  }
}
