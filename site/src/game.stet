// The game in progress.
import ./puzzles/puzzle { Puzzle }
import ./rules/network { Network }

pub var puzzle = Puzzle(1)
pub var network = Network(@puzzle.level)

pub fn change_network(changed: Network) { @network = changed }
