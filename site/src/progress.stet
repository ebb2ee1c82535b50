// What's remembered between visits.
import json { Json }
import ./puzzles/puzzle { LogNumber, Puzzle, handmade }
import ./rules/lattice { Strand }
import ./rules/network { Network }
import ./rules/score { Stars }

// The strands are the latest that were grown, and the points and stars are the best so far.
pub data Record { strands: List<Strand> = [], points: Int = 0, stars: Stars = 0 }
pub Record is Json

pub data Progress { current: LogNumber = 1, records: Map<LogNumber, Record> = Map() }
pub Progress is Json

pub fn Progress.record(self, number: LogNumber) -> Record { @records.get(number) else Record {} }

// The saved strands are grown afresh, so a save that was edited by hand can't break the rules.
pub fn Progress.network_in(self, puzzle: Puzzle) -> Network {
  var network = Network(puzzle.level)
  network.grow_all(@record(puzzle.number).strands)
  network
}

pub fn Progress.keep_strands(edit self, number: LogNumber, strands: [Strand]) {
  @records.get_or_insert(number, Record {}).strands = strands
}

pub fn Progress.keep_best(edit self, number: LogNumber, points: Int, stars: Stars) {
  claim @record(number).points == max(points, old @record(number).points)

  // No log ever loses points or stars.
  claim every other: LogNumber {
    @record(other).points >= (old self).record(other).points
      and @record(other).stars >= (old self).record(other).stars
  }

  edit best = @records.get_or_insert(number, Record {})
  best.points = max(best.points, points)
  best.stars = max(best.stars, stars)
}

// Every handmade log, every wild one that has been tried, and the first wild one that hasn't.
pub fn Progress.logs_on_offer(self) -> List<LogNumber> {
  var untried: LogNumber = handmade.size + 1
  while @records.has(untried) { untried += 1 }
  wild = @records.keys().filter(number => number > handmade.size) + [untried]
  List.filled_by(handmade.size, i => LogNumber(i + 1)) + wild.sorted()
}
