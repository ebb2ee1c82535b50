// The log that's being made, from its edits to its finishing.
part of progress

// The record has the last network that was tried in the draft, and its best try.
pub data Draft { design: Design, record: Record }
pub Draft is Json

pub const blank_draft = Draft { design: blank, record: Record {} }

// The try that would be the elder's way, if the draft were finished.
pub fn Draft.best_try(self) -> Network? { @record.best_in(Puzzle.draft(@design)) }

// Any edit but a new name forgets the best try. The last network stays whole until the next one.
pub fn Progress.keep_design(edit self, design: Design) {
  spec before = old @draft
  claim identical(self, Progress { ..old self, draft: @draft }) and @draft.design == design
  claim @draft.record
    == if design.plays_like(before.design) {
      before.record
    } else {
      Record { strands: before.record.strands }
    }

  if not design.plays_like(@draft.design) {
    @draft.record = Record { strands: @draft.record.strands }
  }

  @draft.design = design
}

// The strands that no longer fit the draft are gone for good.
pub fn Progress.start_try(edit self) {
  spec puzzle = Puzzle.draft((old @draft).design)
  claim identical(self, Progress { ..old self, draft: @draft })
    and @draft.design == old @draft.design
  claim @draft.record.strands == grown_in_turn(puzzle.level, [], old @draft.record.strands)
  claim @best_in(puzzle) == (old self).best_in(puzzle)

  trial = Puzzle.draft(@draft.design)

  // Points whose network was lost to damage would stop any lesser try from counting.
  if @best_in(trial) is none { @draft.record = Record { strands: @draft.record.strands } }
  @draft.record.strands = @network_in(trial).strands
}

fn Progress.finished_draft(self) -> Puzzle? {
  claim (result is none) == (not @draft.design.lacks().is_empty() or @draft.best_try() is none)

  // The log is just the draft, the elder's way is its best try, and par is that try's score.
  claim if result is some(puzzle) {
    puzzle.id is :made(made)
      and not @is_retired(made)
      and @code_of(made).contents()?.design == @draft.design
      and puzzle.level == @draft.design.level()
      and puzzle.par is some(par)
      and @draft.best_try() is some(best)
      and par.elder.has_same_strands(best)
      and par.score.points() == @draft.record.points
  }

  if not @draft.design.lacks().is_empty() { return none }
  best = try @draft.best_try()
  code = Code(@draft.design, best.strands)
  made = @id_for(code)
  puzzle = Puzzle.made(made) else panic("a lit try makes a log")
  proof if made.first_code.value.contents() is some(first) {
    prove code.contents() is some(now) and is_permutation(now.elder, best.strands)
    prove is_permutation(first.elder, best.strands)
    a_name_is_only_a_label(first.design, @draft.design.name)
  }

  prove is_score_of(best, attack(best).score)
  prove attack(best).score.points() == @draft.record.points
  proof if puzzle.par is some(par) {
    order_makes_no_difference(best, par.elder)
    prove par.score == attack(best).score
  }

  puzzle
}

// Returns the made log, or none if the draft can't be finished.
pub fn Progress.finish_draft(edit self) -> Puzzle? {
  claim result == (old self).finished_draft()
  claim if result is some(puzzle) {
    @draft == blank_draft and puzzle.id is :made(made) and @made.has(made) and @current_made == made
  } else {
    identical(self, old self)
  }

  claim every other: LogId {
    other == :draft or @record(other) == (old self).record(other)
  }

  claim @records == old @records and @made.keys().starts_with(old @made.keys())
  claim keeps_retired(old self, self)

  puzzle = try @finished_draft()
  @choose(puzzle.id)
  @draft = blank_draft
  puzzle
}
