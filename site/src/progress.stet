// What's remembered between visits.
import json { Json }
import ./puzzles/code { Code, Contents }
import ./puzzles/puzzle { LogId, LogNumber, MadeId, Puzzle, handmade }
import ./rules/design { Design, FinishedName, Name, a_name_is_only_a_label, blank }
import ./rules/lattice { Strand }
import ./rules/level { Level }
import ./rules/network { Network, grown_in_turn }
import ./rules/score { Score, Stars, attack, is_score_of, order_makes_no_difference }

// The strands are the latest that were grown. The points and stars are the best so far, and `best`
// has the strands that earned them, unless they were earned before the page kept those.
pub data Record {
  // Only a made log that has been renamed has one.
  name: FinishedName? = none,
  strands: List<Strand> = [],
  points: Int = 0,
  stars: Stars = 0,
  best: List<Strand> = [],
}

pub Record is Json

// Strands that were damaged, or edited by hand, may no longer earn the log's points. Then it has no
// best network.
pub fn Record.best_in(self, puzzle: Puzzle) -> Network? {
  // Releasing the slugs on it scores exactly the log's best score, whatever the save held.
  claim if result is some(best) {
    best.level == puzzle.level and every score: Score {
      if is_score_of(best, score) { score.lights > 0 and score.points() == @points }
    }
  }

  network = Network.regrown(puzzle.level, @best)
  if @points > 0 and attack(network).score.points() == @points { network } else { none }
}

// The record has the last network that was tried in the draft, and its best try.
pub data Draft { design: Design, record: Record }
pub Draft is Json

pub const blank_draft = Draft { design: blank, record: Record {} }

// The try that would be the elder's way, if the draft were finished.
pub fn Draft.best_try(self) -> Network? { @record.best_in(Puzzle.draft(@design)) }

pub data Progress {
  current: LogNumber = 1,
  // If a made log was the last to be chosen, `current` is what opens once that's gone.
  current_made: MadeId? = none,
  // The highest `repeat` of any log that's been removed. Later logs get a higher one.
  highest_removed: Int? = none,
  draft: Draft = blank_draft,
  // These are in the order that they arrived.
  made: Map<MadeId, Record> = Map(),
  records: Map<LogNumber, Record> = Map(),
}

pub Progress is Json

pub fn Progress.record(self, id: LogId) -> Record {
  match id {
    :numbered(number) => @records.get(number) else Record {}
    :made(made) => @made.get(made) else Record {}
    :draft => @draft.record
  }
}

pub fn Progress.has_record(self, id: LogId) -> Bool {
  match id {
    :numbered(number) => @records.has(number)
    :made(made) => @made.has(made)
    :draft => true
  }
}

pub fn Progress.set_record(edit self, id: LogId, take record: Record) {
  match id {
    :numbered(number) => @records[number] = record
    :made(made) => @made[made] = record
    :draft => @draft.record = record
  }
}

pub fn Progress.is_gone(self, id: LogId) -> Bool { id is :made(made) and not @made.has(made) }

// A dialog or another tab may still hold a removed log's id, so no other log is ever given it.
spec fn Progress.is_retired(self, made: MadeId) -> Bool {
  not @made.has(made) and @highest_removed is some(highest) and made.repeat <= highest
}

spec fn keeps_retired(before: Progress, after: Progress) -> Bool {
  every made: MadeId { not before.is_retired(made) or after.is_retired(made) }
}

// What a link to the log holds, under its present name.
pub fn Progress.code_of(self, made: MadeId) -> Code {
  claim if made.first_code.value.contents() is some(first) {
    name = @record(:made(made)).name else first.design.name
    result.contents() == Contents { ..first, design: Design { ..first.design, name } }
  }

  first = made.first_code.value
  if @record(:made(made)).name is some(name) { first.renamed(name) } else { first }
}

fn Progress.find_made(self, code: Code) -> MadeId? {
  @made.keys().first_where(made => @code_of(made) == code)
}

pub fn Progress.unused_id(self, code: Code) -> MadeId {
  claim not @made.has(result) and result.first_code.value == code
  claim not @is_retired(result)

  var repeat = (@highest_removed else -1) + 1
  while @made.has(MadeId(code, repeat: repeat)) { repeat += 1 }
  MadeId(code, repeat: repeat)
}

// The made log that has this code by now, or else an id to add it under.
pub fn Progress.id_for(self, code: Code) -> MadeId {
  // A link never opens another log, or the same one under another name, and never adds one twice.
  claim @code_of(result) == code
  claim @made.has(result) == any made, _ in @made { @code_of(made) == code }
  claim if result.first_code.value.contents() is some(first) {
    code.contents() is some(linked)
      and first.design.plays_like(linked.design)
      and first.elder == linked.elder
  }

  claim not @is_retired(result)

  @find_made(code) else @unused_id(code)
}

pub type RenameRefusal = blank | too_long | duplicate | gone

// Returns the reason, if the log can't have that name.
pub fn Progress.rename(edit self, made: MadeId, typed: Str) -> RenameRefusal? {
  spec is_there = old @made.has(made)
  spec is_one_line = not typed.has('\n') and not typed.has('\r')
  claim (result == :gone) == not is_there
  claim (result == :blank) == (is_there and typed.is_blank())
  claim (result == :too_long)
    == (is_there and not typed.is_blank() and (typed.char_count() > 30 or not is_one_line))
  claim if result == :duplicate {
    any other, _ in @made {
      other != made and @code_of(other) == made.first_code.value.renamed(Name(typed))
    }
  }

  // A refusal or the same name changes nothing, and otherwise the name is just what was typed.
  spec name_before = (old self).code_of(made).contents()?.design.name
  claim if result is not none or name_before == typed { identical(self, old self) }
  claim if result is none and name_before is not none {
    @code_of(made).contents()?.design.name == typed
  }

  // No log is opened, added, lost or moved, and each keeps its network, best, points and stars.
  claim identical(self, Progress { ..old self, made: @made }) and @made.keys() == old @made.keys()
  claim every other: LogId {
    (now, before) = (@record(other), (old self).record(other))
    now == if other == :made(made) { Record { ..before, name: now.name } } else { before }
  }

  // One link never comes to stand for two logs.
  claim every other, _ in @made {
    if @code_of(other) == @code_of(made) { (old self).code_of(other) == (old self).code_of(made) }
  }

  if not @made.has(made) { return :gone }
  if typed.is_blank() { return :blank }
  name = FinishedName.of(typed) else return :too_long
  code = made.first_code.value.renamed(name)
  if code == @code_of(made) { return none }
  if @find_made(code) is not none { return :duplicate }
  @made[made] = Record { ..@record(:made(made)), name }
  none
}

pub fn Progress.last_chosen(self) -> Puzzle {
  if @current_made is some(made) and @made.has(made) and Puzzle.made(made) is some(puzzle) {
    return puzzle
  }

  Puzzle(@current)
}

// Choosing a made log adds it, if it's new. A reload never opens the draft.
pub fn Progress.choose(edit self, id: LogId) {
  claim every any_log: LogId { @record(any_log) == (old self).record(any_log) }
  claim @records == old @records
  claim (id is :made(made) and (old self).is_retired(made)) or keeps_retired(old self, self)
  claim @made.keys()
    == if id is :made(made) and not old @made.has(made) {
      old @made.keys() + [made]
    } else {
      old @made.keys()
    }

  match id {
    :numbered(number) => {
      @current = number
      @current_made = none
    }
    :made(made) => {
      @current = 1
      @current_made = made
      if not @made.has(made) { @made[made] = Record {} }
    }
    :draft => {}
  }
}

pub fn Progress.remove(edit self, made: MadeId) {
  claim @record(:made(made)) == Record {}
  claim every other: MadeId { @made.has(other) == (other != made and old @made.has(other)) }
  claim every other: LogId {
    other == :made(made) or @record(other) == (old self).record(other)
  }

  claim @records == old @records
  claim @is_retired(made) and keeps_retired(old self, self)

  @made.retain((other, _) => other != made)
  @highest_removed = max(@highest_removed else 0, made.repeat)
  if @current_made == made { @current_made = none }
}

// Any edit but a new name forgets the best try. The last network stays whole until the next one.
pub fn Progress.keep_design(edit self, design: Design) {
  spec before = old @draft
  claim identical(self, Progress { ..old self, draft: @draft }) and @draft.design == design
  claim @draft.record
    == if design.plays_like(before.design) {
      before.record
    } else {
      Record { strands: before.record.strands }
    }

  if not design.plays_like(@draft.design) {
    @draft.record = Record { strands: @draft.record.strands }
  }

  @draft.design = design
}

// The strands that no longer fit the draft are gone for good.
pub fn Progress.start_try(edit self) {
  spec puzzle = Puzzle.draft((old @draft).design)
  claim identical(self, Progress { ..old self, draft: @draft })
    and @draft.design == old @draft.design
  claim @draft.record.strands == grown_in_turn(puzzle.level, [], old @draft.record.strands)
  claim @best_in(puzzle) == (old self).best_in(puzzle)

  trial = Puzzle.draft(@draft.design)

  // Points whose network was lost to damage would stop any lesser try from counting.
  if @best_in(trial) is none { @draft.record = Record { strands: @draft.record.strands } }
  @draft.record.strands = @network_in(trial).strands
}

fn Progress.finished_draft(self) -> Puzzle? {
  claim (result is none) == (not @draft.design.lacks().is_empty() or @draft.best_try() is none)

  // The log is just the draft, the elder's way is its best try, and par is that try's score.
  claim if result is some(puzzle) {
    puzzle.id is :made(made)
      and not @is_retired(made)
      and @code_of(made).contents()?.design == @draft.design
      and Level { ..puzzle.level, name: @draft.design.name } == @draft.design.level()
      and puzzle.par is some(par)
      and @draft.best_try() is some(best)
      and par.elder.has_same_strands(best)
      and par.score.points() == @draft.record.points
  }

  if not @draft.design.lacks().is_empty() { return none }
  best = try @draft.best_try()
  code = Code(@draft.design, best.strands)
  made = @id_for(code)
  puzzle = Puzzle.made(made) else panic("a lit try makes a log")
  proof if made.first_code.value.contents() is some(first) {
    prove code.contents() is some(now) and is_permutation(now.elder, best.strands)
    prove is_permutation(first.elder, best.strands)
    a_name_is_only_a_label(first.design, @draft.design.name)
  }

  prove is_score_of(best, attack(best).score)
  prove attack(best).score.points() == @draft.record.points
  proof if puzzle.par is some(par) {
    order_makes_no_difference(best, par.elder)
    prove par.score == attack(best).score
  }

  puzzle
}

// Returns the made log, or none if the draft can't be finished.
pub fn Progress.finish_draft(edit self) -> Puzzle? {
  claim result == (old self).finished_draft()
  claim if result is some(puzzle) {
    @draft == blank_draft and puzzle.id is :made(made) and @made.has(made) and @current_made == made
  } else {
    identical(self, old self)
  }

  claim every other: LogId {
    other == :draft or @record(other) == (old self).record(other)
  }

  claim @records == old @records and @made.keys().starts_with(old @made.keys())
  claim keeps_retired(old self, self)

  puzzle = try @finished_draft()
  @choose(puzzle.id)
  @draft = blank_draft
  puzzle
}

// This is none after the last made log. One that was forged, and has no puzzle, is passed over.
pub fn Progress.log_after(self, id: LogId) -> Puzzle? {
  match id {
    :numbered(number) => Puzzle(number + 1)
    :made(made) => {
      ids = @made.keys()
      for later in ids[(try ids.find(made)) + 1..] {
        if Puzzle.made(later) is some(puzzle) { return puzzle }
      }

      none
    }
    :draft => none
  }
}

// The saved strands are grown afresh, so a save that was edited by hand can't break the rules.
pub fn Progress.network_in(self, puzzle: Puzzle) -> Network {
  claim result.level == puzzle.level
  claim result.strands == grown_in_turn(puzzle.level, [], @record(puzzle.id).strands)

  Network.regrown(puzzle.level, @record(puzzle.id).strands)
}

pub fn Progress.keep_strands(edit self, id: LogId, strands: [Strand]) {
  claim every other: LogId {
    (now, before) = (@record(other), (old self).record(other))
    now.name == before.name
      and now.points == before.points
      and now.stars == before.stars
      and now.best == before.best
      and if other == id { now.strands == strands } else { now.strands == before.strands }
  }

  @set_record(id, Record { ..@record(id), strands })
}

pub proof fn a_saved_network_comes_back(progress: Progress, puzzle: Puzzle, network: Network) {
  require network.level == puzzle.level
  require progress.record(puzzle.id).strands == network.strands
  claim progress.network_in(puzzle) == network
}

pub fn Progress.best_in(self, puzzle: Puzzle) -> Network? {
  // It's held to the points of this log, and no other.
  claim if result is some(best) {
    best.level == puzzle.level and every score: Score {
      if is_score_of(best, score) {
        score.lights > 0 and score.points() == @record(puzzle.id).points
      }
    }
  }

  @record(puzzle.id).best_in(puzzle)
}

// Records a try, in which `network` got `score`.
pub fn Progress.keep_best(edit self, puzzle: Puzzle, network: Network, score: Score) {
  proved require network.level == puzzle.level and is_score_of(network, score)

  spec before = (old self).record(puzzle.id)
  claim @record(puzzle.id).points == max(score.points(), before.points)
  claim @record(puzzle.id).stars == max(puzzle.stars_for(score), before.stars)

  spec earlier = (old self).best_in(puzzle)
  spec is_best = score.lights > 0
    and (score.points() > before.points or (score.points() == before.points and earlier is none))
  claim if is_best { @best_in(puzzle) == network } else { @best_in(puzzle) == earlier }

  // Only a better try ever takes a best network away.
  claim if earlier is some(best) and @best_in(puzzle) != best {
    every its_score: Score {
      if is_score_of(best, its_score) { score.points() > its_score.points() }
    }
  }

  // A try leaves the saved network and the name alone, and earns nothing in any other log.
  claim @record(puzzle.id).strands == before.strands and @record(puzzle.id).name == before.name
  claim every other: LogId {
    other == puzzle.id or @record(other) == (old self).record(other)
  }

  // No log ever loses points or stars.
  claim every other: LogId {
    @record(other).points >= (old self).record(other).points
      and @record(other).stars >= (old self).record(other).stars
  }

  (points, to_beat) = (score.points(), @record(puzzle.id).points)
  takes_over = points > to_beat or (points == to_beat and @best_in(puzzle) is none)
  var record = @record(puzzle.id)
  if points > 0 and takes_over { record.best = network.strands }
  record.points = max(record.points, points)
  record.stars = max(record.stars, puzzle.stars_for(score))
  @set_record(puzzle.id, record)
}

// Every handmade log, every wild one that has been tried, and the first wild one that hasn't.
pub fn Progress.logs_on_offer(self) -> List<LogNumber> {
  var untried: LogNumber = handmade.size + 1
  while @records.has(untried) { untried += 1 }
  wild = @records.keys().filter(number => number > handmade.size) + [untried]
  List.filled_by(handmade.size, i => LogNumber(i + 1)) + wild.sorted()
}
