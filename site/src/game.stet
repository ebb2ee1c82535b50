// The game in progress.
import ./puzzles/puzzle { Puzzle }

pub var puzzle = Puzzle(1)
