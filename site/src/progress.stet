// What's remembered between visits.
import json { Json }
import ./puzzles/puzzle { LogNumber, Puzzle, handmade }
import ./rules/lattice { Strand }
import ./rules/network { Network, grown_in_turn }
import ./rules/score { Score, Stars, attack, is_score_of }

// The strands are the latest that were grown. The points and stars are the best so far, and `best`
// has the strands that earned them, unless they were earned before the page kept those.
pub data Record {
  strands: List<Strand> = [],
  points: Int = 0,
  stars: Stars = 0,
  best: List<Strand> = [],
}

pub Record is Json

pub data Progress { current: LogNumber = 1, records: Map<LogNumber, Record> = Map() }
pub Progress is Json

pub fn Progress.record(self, number: LogNumber) -> Record { @records.get(number) else Record {} }

// The saved strands are grown afresh, so a save that was edited by hand can't break the rules.
pub fn Progress.network_in(self, puzzle: Puzzle) -> Network {
  claim result.level == puzzle.level
  claim result.strands == grown_in_turn(puzzle.level, [], @record(puzzle.number).strands)

  Network.regrown(puzzle.level, @record(puzzle.number).strands)
}

pub fn Progress.keep_strands(edit self, number: LogNumber, strands: [Strand]) {
  claim every other: LogNumber {
    (now, before) = (@record(other), (old self).record(other))
    now.points == before.points
      and now.stars == before.stars
      and now.best == before.best
      and if other == number { now.strands == strands } else { now.strands == before.strands }
  }

  @records.get_or_insert(number, Record {}).strands = strands
}

pub proof fn a_saved_network_comes_back(progress: Progress, puzzle: Puzzle, network: Network) {
  require network.level == puzzle.level
  require progress.record(puzzle.number).strands == network.strands
  claim progress.network_in(puzzle) == network
}

// Strands that were damaged, or edited by hand, may no longer earn the log's points. Then it has no
// best network.
pub fn Progress.best_in(self, puzzle: Puzzle) -> Network? {
  // Releasing the slugs on it scores exactly the log's best score, whatever the save held.
  claim if result is some(best) {
    best.level == puzzle.level and every score: Score {
      if is_score_of(best, score) {
        score.lights > 0 and score.points() == @record(puzzle.number).points
      }
    }
  }

  record = @record(puzzle.number)
  network = Network.regrown(puzzle.level, record.best)
  if record.points > 0 and attack(network).score.points() == record.points { network } else { none }
}

// Records a try, in which `network` got `score`.
pub fn Progress.keep_best(edit self, puzzle: Puzzle, network: Network, score: Score) {
  proved require network.level == puzzle.level and is_score_of(network, score)

  spec before = (old self).record(puzzle.number)
  claim @record(puzzle.number).points == max(score.points(), before.points)
  claim @record(puzzle.number).stars == max(score.stars(puzzle.target), before.stars)

  spec earlier = (old self).best_in(puzzle)
  spec is_best = score.lights > 0
    and (score.points() > before.points or (score.points() == before.points and earlier is none))
  claim if is_best { @best_in(puzzle) == network } else { @best_in(puzzle) == earlier }

  // Only a better try ever takes a best network away.
  claim if earlier is some(best) and @best_in(puzzle) != best {
    every its_score: Score {
      if is_score_of(best, its_score) { score.points() > its_score.points() }
    }
  }

  // A try leaves the saved network alone, and earns nothing in any other log.
  claim @record(puzzle.number).strands == before.strands
  claim every other: LogNumber {
    other == puzzle.number or @record(other) == (old self).record(other)
  }

  // No log ever loses points or stars.
  claim every other: LogNumber {
    @record(other).points >= (old self).record(other).points
      and @record(other).stars >= (old self).record(other).stars
  }

  (points, to_beat) = (score.points(), @record(puzzle.number).points)
  takes_over = points > to_beat or (points == to_beat and @best_in(puzzle) is none)
  edit record = @records.get_or_insert(puzzle.number, Record {})
  if points > 0 and takes_over { record.best = network.strands }
  record.points = max(record.points, points)
  record.stars = max(record.stars, score.stars(puzzle.target))
}

// Damage can give two records one number, with no telling which is the log's own. So it gets both.
pub fn Progress.take_in(edit self, number: LogNumber, record: Record) {
  spec before = (old self).record(number)
  claim if not old @records.has(number) { @record(number) == record }
  claim has_all_of(@record(number), record)
  claim if old @records.has(number) { has_all_of(@record(number), before) }
  claim every other: LogNumber {
    other == number or @record(other) == (old self).record(other)
  }

  if edit @records.get(number) is some(twin) {
    twin.strands.extend(record.strands)
    if record.points > twin.points { twin.best = record.best }
    twin.points = max(twin.points, record.points)
    twin.stars = max(twin.stars, record.stars)
  } else {
    @records[number] = record
  }
}

spec fn has_all_of(record: Record, other: Record) -> Bool {
  record.points >= other.points
    and record.stars >= other.stars
    and every strand in other.strands { record.strands.has(strand) }
}

// Every handmade log, every wild one that has been tried, and the first wild one that hasn't.
pub fn Progress.logs_on_offer(self) -> List<LogNumber> {
  var untried: LogNumber = handmade.size + 1
  while @records.has(untried) { untried += 1 }
  wild = @records.keys().filter(number => number > handmade.size) + [untried]
  List.filled_by(handmade.size, i => LogNumber(i + 1)) + wild.sorted()
}
