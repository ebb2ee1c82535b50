// One log as it's being played: its network, what can be undone, and the slugs' visit.
import extra/undo { History }
import ./history { empty_history }
import ./hunt { Act, Hunt }
import ./progress { Progress }
import ./puzzles/puzzle { Puzzle }
import ./rules/change { Change }
import ./rules/lattice { Strand }
import ./rules/network { Network }
import ./rules/score { Score, Stars, attack, is_attack_on, is_score_of }

// The score and stars that are shown are the elder's while its network is.
pub data Verdict { own: Score, shown: Score, stars: Stars }

pub type Play {
  pub readonly puzzle: Puzzle,
  pub readonly network: Network,
  // Undo grows these afresh, so it can't bring in a network from another log.
  pub readonly history: History<List<Strand>>,
  // This is none while the player is growing.
  pub readonly hunt: Hunt? = none,
  pub readonly is_showing_elder: Bool = false,
}
  claim @network.level == @puzzle.level
  // A hunt never outlasts the network that it's about.
  claim if @hunt is some(hunt) { is_attack_on(@network, hunt.attack) }
  claim if @is_showing_elder { @hunt is some(hunt) and hunt.has_reached(:finished) }
  claim if @is_showing_elder { @puzzle.par is not none }
  // No part of a hunt changes the network, and whatever does change it ends the hunt.
  claim every method except [change_network, go_back_to_best, undo, redo] {
    @network == old @network
  }
  claim every method {
    @puzzle == old @puzzle and (@network == old @network or @hunt is none)
  }

pub fn Play.new(puzzle: Puzzle, progress: Progress) -> Play {
  claim result.puzzle == puzzle and result.network == progress.network_in(puzzle)
  claim result.hunt is none

  Play { puzzle, network: progress.network_in(puzzle), history: empty_history() }
}

pub fn Play.is_hunting(self) -> Bool { @hunt is some(hunt) and not hunt.has_reached(:finished) }

pub fn Play.network_on_show(self) -> Network {
  claim @is_showing_elder or result == @network
  claim result.level == @puzzle.level

  if @is_showing_elder and @puzzle.par is some(par) { par.elder } else { @network }
}

pub fn Play.verdict(self) -> Verdict? {
  claim (result is not none) == (@hunt is some(hunt) and hunt.has_reached(:finished))
  claim if result is some(verdict) {
    is_score_of(@network, verdict.own)
      and is_score_of(@network_on_show(), verdict.shown)
      and (not @is_showing_elder
        or (@puzzle.par is some(par) and is_score_of(par.elder, verdict.shown)))
      and verdict.stars == @puzzle.stars_for(verdict.shown)
  }

  if @is_hunting() { return none }
  own = try @hunt?.attack.score
  shown = if @is_showing_elder and @puzzle.par is some(par) { par.score } else { own }
  Verdict { own, shown, stars: @puzzle.stars_for(shown) }
}

// Returns false if it made no difference, and then it isn't a step for Undo.
pub fn Play.change_network(edit self, change: Change) -> Bool {
  claim @network == change.made_to(old @network)
  claim result == (@network != old @network)

  changed = change.made_to(@network)
  if changed == @network { return false }
  @keep_growing()
  @history.record(@network.strands)
  @network = changed
  true
}

// Returns false if the log has no best network, or already holds its strands.
pub fn Play.go_back_to_best(edit self, progress: Progress) -> Bool {
  claim result
    == (progress.best_in(@puzzle) is some(best) and not best.has_same_strands(old @network))
  claim if result { progress.best_in(@puzzle) == @network } else { identical(self, old self) }

  // The slugs will give it exactly the log's best score.
  claim every score: Score {
    if result and is_score_of(@network, score) {
      score.points() == progress.record(@puzzle.id).points
    }
  }

  best = progress.best_in(@puzzle) else return false
  if best.has_same_strands(@network) { return false }
  @keep_growing()
  @history.record(@network.strands)
  @network = best
  true
}

// Returns false if there's nothing to undo.
pub fn Play.undo(edit self) -> Bool {
  var strands = copy @network.strands
  if not @history.undo(edit strands) { return false }
  @keep_growing()
  @network = Network.regrown(@puzzle.level, strands)
  true
}

// Returns false if there's nothing to redo.
pub fn Play.redo(edit self) -> Bool {
  var strands = copy @network.strands
  if not @history.redo(edit strands) { return false }
  @keep_growing()
  @network = Network.regrown(@puzzle.level, strands)
  true
}

pub fn Play.release_slugs(edit self) {
  claim @hunt is not none

  @is_showing_elder = false
  @hunt = Hunt { attack: attack(@network) }
}

// Records the score that the hunt will end with.
pub fn Play.record_try(self, edit progress: Progress) {
  claim if @hunt is some(hunt) {
    progress.record(@puzzle.id).points
      == max(hunt.attack.score.points(), (old progress).record(@puzzle.id).points)
  }

  // Only the player's own network can become the best, whichever is on show.
  claim progress.best_in(@puzzle) == (old progress).best_in(@puzzle)
    or progress.best_in(@puzzle) == @network

  if @hunt is some(hunt) { progress.keep_best(@puzzle, @network, hunt.attack.score) }
}

pub fn Play.advance_hunt(edit self, seconds: F64) {
  if not @is_hunting() { return }
  if edit @hunt is some(hunt) { hunt.seconds += seconds }
}

pub fn Play.skip_hunt(edit self) {
  claim not @is_hunting() and @hunt?.attack == old @hunt?.attack

  if not @is_hunting() { return }
  if edit @hunt is some(hunt) { hunt.seconds = Act.finished.start }
}

pub fn Play.keep_growing(edit self) {
  @hunt = none
  @is_showing_elder = false
}

pub fn Play.toggle_elder(edit self) {
  if @verdict() is not none and @puzzle.par is not none {
    @is_showing_elder = not @is_showing_elder
  }
}
