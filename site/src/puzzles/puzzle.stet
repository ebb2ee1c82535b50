// A puzzle is a level, with the elder's network and its score to measure the player's against.
import ../rules/lattice { strands_along }
import ../rules/level { Level }
import ../rules/network { Network }
import ../rules/score { Score, attack, is_score_of }
import ./one_slug
import ./remembered
import ./two_slugs
import ./wild { wild_level, wild_network }

pub const handmade = one_slug.levels + two_slugs.levels

pub type LogNumber = Int where it >= 1

pub type Puzzle {
  pub readonly number: LogNumber,
  pub readonly level: Level,
  pub readonly elder: Network,
  pub readonly target: Score,
}
  // Par is the score of a real network in this very log, so it can be matched.
  claim @elder.level == @level and is_score_of(@elder, @target)

pub fn Puzzle.new(number: LogNumber) -> Puzzle {
  claim result.number == number
  claim if number <= handmade.size { result.level == handmade[number - 1] }

  elder = if number <= handmade.size { remembered_network(number) } else { wild_network(number) }
  Puzzle { number, level: elder.level, target: attack(elder).score, elder }
}

// Shows what a log looks like without running the elder's search, which settles a wild log's
// growth.
pub fn glimpse(number: LogNumber) -> Level {
  if number <= handmade.size { handmade[number - 1] } else { wild_level(number) }
}

fn remembered_network(number: LogNumber) -> Network {
  var network = Network(handmade[number - 1])
  for pores in remembered.threads_by_log[number - 1] { network.grow_all(strands_along(pores)) }
  network
}
