// What's remembered between visits.
import json { Json }
import ./puzzles/puzzle { LogNumber, Puzzle, handmade }
import ./rules/lattice { Strand }
import ./rules/network { Network, grown_in_turn }
import ./rules/score { Stars }

// The strands are the latest that were grown, and the points and stars are the best so far.
pub data Record { strands: List<Strand> = [], points: Int = 0, stars: Stars = 0 }
pub Record is Json

pub data Progress { current: LogNumber = 1, records: Map<LogNumber, Record> = Map() }
pub Progress is Json

pub fn Progress.record(self, number: LogNumber) -> Record { @records.get(number) else Record {} }

// The saved strands are grown afresh, so a save that was edited by hand can't break the rules.
pub fn Progress.network_in(self, puzzle: Puzzle) -> Network {
  claim result.level == puzzle.level
  claim result.strands == grown_in_turn(puzzle.level, [], @record(puzzle.number).strands)

  Network.regrown(puzzle.level, @record(puzzle.number).strands)
}

pub fn Progress.keep_strands(edit self, number: LogNumber, strands: [Strand]) {
  claim every other: LogNumber {
    (now, before) = (@record(other), (old self).record(other))
    now.points == before.points
      and now.stars == before.stars
      and if other == number { now.strands == strands } else { now.strands == before.strands }
  }

  @records.get_or_insert(number, Record {}).strands = strands
}

pub proof fn a_saved_network_comes_back(progress: Progress, puzzle: Puzzle, network: Network) {
  require network.level == puzzle.level
  require progress.record(puzzle.number).strands == network.strands
  claim progress.network_in(puzzle) == network
}

pub fn Progress.keep_best(edit self, number: LogNumber, points: Int, stars: Stars) {
  claim @record(number).points == max(points, old @record(number).points)
  claim @record(number).stars == max(stars, old @record(number).stars)

  // A try leaves the saved network alone, and earns nothing in any other log.
  claim @record(number).strands == (old self).record(number).strands
  claim every other: LogNumber {
    other == number or @record(other) == (old self).record(other)
  }

  // No log ever loses points or stars.
  claim every other: LogNumber {
    @record(other).points >= (old self).record(other).points
      and @record(other).stars >= (old self).record(other).stars
  }

  edit best = @records.get_or_insert(number, Record {})
  best.points = max(best.points, points)
  best.stars = max(best.stars, stars)
}

// Damage can give two records one number, with no telling which is the log's own. So it gets both.
pub fn Progress.take_in(edit self, number: LogNumber, record: Record) {
  spec before = (old self).record(number)
  claim if not old @records.has(number) { @record(number) == record }
  claim has_all_of(@record(number), record)
  claim if old @records.has(number) { has_all_of(@record(number), before) }
  claim every other: LogNumber { other == number or @record(other) == (old self).record(other) }

  if edit @records.get(number) is some(twin) {
    twin.strands.extend(record.strands)
    twin.points = max(twin.points, record.points)
    twin.stars = max(twin.stars, record.stars)
  } else {
    @records[number] = record
  }
}

spec fn has_all_of(record: Record, other: Record) -> Bool {
  record.points >= other.points
    and record.stars >= other.stars
    and every strand in other.strands { record.strands.has(strand) }
}

// Every handmade log, every wild one that has been tried, and the first wild one that hasn't.
pub fn Progress.logs_on_offer(self) -> List<LogNumber> {
  var untried: LogNumber = handmade.size + 1
  while @records.has(untried) { untried += 1 }
  wild = @records.keys().filter(number => number > handmade.size) + [untried]
  List.filled_by(handmade.size, i => LogNumber(i + 1)) + wild.sorted()
}
