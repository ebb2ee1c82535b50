// The game in progress.
import extra/undo { History }
import ./hunt { Act, Hunt }
import ./puzzles/puzzle { Puzzle }
import ./rules/lattice { Pore }
import ./rules/network { Network }
import ./rules/score { attack }

pub var puzzle = Puzzle(1)
pub var network = Network(@puzzle.level)
pub var history = History<Network>.new(max_steps: 200)

// This is none while the player is growing. The slugs never change the network itself.
pub var hunt: Hunt? = none

pub live is_growing = @hunt is none
pub live is_hunting = @hunt is some(hunt) and not hunt.has_reached(:finished)
pub live verdict = if @is_hunting { none } else { @hunt?.attack }

pub fn change_network(changed: Network) {
  if changed == @network { return }
  @history.record(@network)
  @network = changed
}

pub fn prune_around(pore: Pore) {
  var pruned = copy @network
  for strand in @network.strands {
    if strand.touches(pore) { pruned.prune(strand) }
  }

  change_network(pruned)
}

pub fn undo_change() { @history.undo(edit @network) }

pub fn redo_change() { @history.redo(edit @network) }

pub fn clear() { change_network(Network(@puzzle.level)) }

pub fn release_slugs() {
  @hunt = Hunt { attack: attack(@network) }
  if prefers_stillness() { skip_hunt() }
}

pub fn skip_hunt() {
  if edit @hunt is some(hunt) { hunt.seconds = Act.finished.start }
}

pub fn keep_growing() { @hunt = none }

pub fn prefers_stillness() -> Bool { Window.matches_media("(prefers-reduced-motion: reduce)") }

task play_hunt {
  run while @is_hunting

  var last_frame = await Window.next_frame()
  loop {
    now = await Window.next_frame()

    // A hidden tab gets no frames, so a long gap counts as a short one.
    if edit @hunt is some(hunt) { hunt.seconds += min(now - last_frame, 150.0) / 1000.0 }
    last_frame = now
  }
}
