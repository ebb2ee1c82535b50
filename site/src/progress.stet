// What's remembered between visits. This file has which logs are chosen and on offer, and its parts
// have what's kept of each.
import json { Json }
import ./puzzles/code { Code, Contents }
import ./puzzles/puzzle { LogId, LogNumber, MadeId, Puzzle, handmade }
import ./rules/design { Design, FinishedName, Name, a_name_is_only_a_label, blank }
import ./rules/lattice { Strand }
import ./rules/network { Network, grown_in_turn }
import ./rules/score { Score, Stars, attack, is_score_of, order_makes_no_difference }

part progress/records, progress/made_logs, progress/draft

pub data Progress {
  current: LogNumber = 1,
  // If a made log was the last to be chosen, `current` is what opens once that's gone.
  current_made: MadeId? = none,
  // The highest `repeat` of any log that's been removed. Later logs get a higher one.
  highest_removed: Int? = none,
  draft: Draft = blank_draft,
  // These are in the order that they arrived.
  made: Map<MadeId, Record> = Map(),
  records: Map<LogNumber, Record> = Map(),
}

pub Progress is Json

pub fn Progress.last_chosen(self) -> Puzzle {
  if @current_made is some(made) and @made.has(made) and Puzzle.made(made) is some(puzzle) {
    return puzzle
  }

  Puzzle(@current)
}

// Choosing a made log adds it, if it's new. A reload never opens the draft.
pub fn Progress.choose(edit self, id: LogId) {
  claim every any_log: LogId { @record(any_log) == (old self).record(any_log) }
  claim @records == old @records
  claim (id is :made(made) and (old self).is_retired(made)) or keeps_retired(old self, self)
  claim @made.keys()
    == if id is :made(made) and not old @made.has(made) {
      old @made.keys() + [made]
    } else {
      old @made.keys()
    }

  match id {
    :numbered(number) => {
      @current = number
      @current_made = none
    }
    :made(made) => {
      @current = 1
      @current_made = made
      if not @made.has(made) { @made[made] = Record {} }
    }
    :draft => {}
  }
}

// This is none after the last made log. One that was forged, and has no puzzle, is passed over.
pub fn Progress.log_after(self, id: LogId) -> Puzzle? {
  match id {
    :numbered(number) => Puzzle(number + 1)
    :made(made) => {
      ids = @made.keys()
      for later in ids[(try ids.find(made)) + 1..] {
        if Puzzle.made(later) is some(puzzle) { return puzzle }
      }

      none
    }
    :draft => none
  }
}

// Every handmade log, every wild one that has been tried, and the first wild one that hasn't.
pub fn Progress.logs_on_offer(self) -> List<LogNumber> {
  var untried: LogNumber = handmade.size + 1
  while @records.has(untried) { untried += 1 }
  wild = @records.keys().filter(number => number > handmade.size) + [untried]
  List.filled_by(handmade.size, i => LogNumber(i + 1)) + wild.sorted()
}
