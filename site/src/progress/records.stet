// Each log's latest network, and its best try.
part of progress

// The strands are the latest that were grown. The points and stars are the best so far, and `best`
// has the strands that earned them, unless they were earned before the page kept those.
pub data Record {
  // Only a made log that has been renamed has one.
  name: FinishedName? = none,
  strands: List<Strand> = [],
  points: Int = 0,
  stars: Stars = 0,
  best: List<Strand> = [],
}

pub Record is Json

// Strands that were damaged, or edited by hand, may no longer earn the log's points. Then it has no
// best network.
pub fn Record.best_in(self, puzzle: Puzzle) -> Network? {
  // Releasing the slugs on it scores exactly the log's best score, whatever the save held.
  claim if result is some(best) {
    best.level == puzzle.level and every score: Score {
      if is_score_of(best, score) { score.lights > 0 and score.points() == @points }
    }
  }

  network = Network.regrown(puzzle.level, @best)
  if @points > 0 and attack(network).score.points() == @points { network } else { none }
}

pub fn Progress.record(self, id: LogId) -> Record {
  match id {
    :numbered(number) => @records.get(number) else Record {}
    :made(made) => @made.get(made) else Record {}
    :draft => @draft.record
  }
}

pub fn Progress.has_record(self, id: LogId) -> Bool {
  match id {
    :numbered(number) => @records.has(number)
    :made(made) => @made.has(made)
    :draft => true
  }
}

pub fn Progress.set_record(edit self, id: LogId, take record: Record) {
  match id {
    :numbered(number) => @records[number] = record
    :made(made) => @made[made] = record
    :draft => @draft.record = record
  }
}

// The saved strands are grown afresh, so a save that was edited by hand can't break the rules.
pub fn Progress.network_in(self, puzzle: Puzzle) -> Network {
  claim result.level == puzzle.level
  claim result.strands == grown_in_turn(puzzle.level, [], @record(puzzle.id).strands)

  Network.regrown(puzzle.level, @record(puzzle.id).strands)
}

pub fn Progress.keep_strands(edit self, id: LogId, strands: [Strand]) {
  claim every other: LogId {
    (now, before) = (@record(other), (old self).record(other))
    now.name == before.name
      and now.points == before.points
      and now.stars == before.stars
      and now.best == before.best
      and if other == id { now.strands == strands } else { now.strands == before.strands }
  }

  @set_record(id, Record { ..@record(id), strands })
}

pub proof fn a_saved_network_comes_back(progress: Progress, puzzle: Puzzle, network: Network) {
  require network.level == puzzle.level
  require progress.record(puzzle.id).strands == network.strands
  claim progress.network_in(puzzle) == network
}

pub fn Progress.best_in(self, puzzle: Puzzle) -> Network? {
  // It's held to the points of this log, and no other.
  claim if result is some(best) {
    best.level == puzzle.level and every score: Score {
      if is_score_of(best, score) {
        score.lights > 0 and score.points() == @record(puzzle.id).points
      }
    }
  }

  @record(puzzle.id).best_in(puzzle)
}

// Records a try, in which `network` got `score`.
pub fn Progress.keep_best(edit self, puzzle: Puzzle, network: Network, score: Score) {
  proved require network.level == puzzle.level and is_score_of(network, score)

  spec before = (old self).record(puzzle.id)
  claim @record(puzzle.id).points == max(score.points(), before.points)
  claim @record(puzzle.id).stars == max(puzzle.stars_for(score), before.stars)

  spec earlier = (old self).best_in(puzzle)
  spec is_best = score.lights > 0
    and (score.points() > before.points or (score.points() == before.points and earlier is none))
  claim if is_best { @best_in(puzzle) == network } else { @best_in(puzzle) == earlier }

  // Only a better try ever takes a best network away.
  claim if earlier is some(best) and @best_in(puzzle) != best {
    every its_score: Score {
      if is_score_of(best, its_score) { score.points() > its_score.points() }
    }
  }

  // A try leaves the saved network and the name alone, and earns nothing in any other log.
  claim @record(puzzle.id).strands == before.strands and @record(puzzle.id).name == before.name
  claim every other: LogId {
    other == puzzle.id or @record(other) == (old self).record(other)
  }

  // No log ever loses points or stars.
  claim every other: LogId {
    @record(other).points >= (old self).record(other).points
      and @record(other).stars >= (old self).record(other).stars
  }

  (points, to_beat) = (score.points(), @record(puzzle.id).points)
  takes_over = points > to_beat or (points == to_beat and @best_in(puzzle) is none)
  var record = @record(puzzle.id)
  if points > 0 and takes_over { record.best = network.strands }
  record.points = max(record.points, points)
  record.stars = max(record.stars, puzzle.stars_for(score))
  @set_record(puzzle.id, record)
}
