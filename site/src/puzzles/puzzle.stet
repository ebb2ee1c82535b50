// A puzzle is a level, with the elder's network and its score to measure the player's against.
import format { Flat }
import json { Json }
import ../rules/design { Design, FinishedName, a_name_is_only_a_label }
import ../rules/lattice { strands_along }
import ../rules/level { Level }
import ../rules/network { Network }
import ../rules/score { Score, Stars, attack, is_score_of, order_makes_no_difference }
import ./code { Code }
import ./one_slug
import ./remembered
import ./two_slugs
import ./wild { wild_level, wild_network }

const handmade_logs = one_slug.logs + two_slugs.logs
pub const handmade = handmade_logs.map(log => log.level)

pub type LogNumber = Int where it >= 1

// Every tab knows a made log by the code that it arrived with, whatever it's called by now. Once
// it's been renamed or removed, that code can arrive as another log, and `repeat` tells them apart.
pub data MadeId { first_code: Flat<Code>, repeat: Int = 0 }
pub MadeId is Json

pub fn MadeId.new(code: Code, repeat: Int = 0) -> MadeId {
  MadeId { first_code: Flat(code), repeat }
}

pub type LogId = numbered(LogNumber) | made(MadeId) | draft

// The elder's way, and its score.
pub data Par { elder: Network, score: Score }

pub type Puzzle {
  pub readonly id: LogId,
  pub readonly level: Level,
  pub readonly par: Par?,
  // This is private, since a made log may have been renamed. Progress.title has the one to show.
  first_title: Text,
}
  claim (@par is none) == (@id == :draft)
  // Par is the score of a real network in this very log, so it can be matched.
  claim if @par is some(par) {
    par.elder.level == @level and is_score_of(par.elder, par.score)
  }
  // Whatever a link or a save held, a made log's elder keeps a light.
  claim if @id is :made(_) { @par is some(par) and par.score.lights > 0 }

pub fn Puzzle.new(number: LogNumber) -> Puzzle {
  claim result.id == :numbered(number) and result.first_title == numbered_title(number)
  claim if number <= handmade.size { result.level == handmade[number - 1] }

  elder = if number <= handmade.size { remembered_network(number) } else { wild_network(number) }
  Puzzle {
    id: :numbered(number),
    level: elder.level,
    par: Par { elder, score: attack(elder).score },
    first_title: numbered_title(number),
  }
}

// This is none for a log that couldn't have been finished here.
pub fn Puzzle.made(id: MadeId) -> Puzzle? {
  claim if result is some(puzzle) { puzzle.id == :made(id) }

  // It's just the log that's in the code, with every one of the elder's strands.
  claim if result is some(puzzle) {
    id.first_code.value.contents() is some(contents)
      and puzzle.level == contents.design.level()
      and puzzle.first_title == contents.design.name
      and puzzle.par?.elder.strands == contents.elder
  }

  // Nothing that a link holds gets round a maker's limits.
  claim if result is some(puzzle) {
    1 <= puzzle.level.food.size <= 4
      and 1 <= puzzle.level.mushrooms.size <= 12
      and 1 <= puzzle.level.growth <= 99
      and not puzzle.first_title.is_blank()
      and puzzle.first_title.char_count() <= 30
  }

  contents = try id.first_code.value.contents()
  if not contents.design.lacks().is_empty() { return none }
  elder = Network.regrown(contents.design.level(), contents.elder)
  if elder.strands != contents.elder { return none }
  score = attack(elder).score
  if score.lights == 0 { return none }
  Puzzle {
    id: :made(id),
    level: elder.level,
    par: Par { elder, score },
    first_title: contents.design.name,
  }
}

// A renamed log's link opens as the same log, with the same elder's way and par.
pub proof fn a_renamed_link_plays_the_same(own: MadeId, sent: MadeId, name: FinishedName) {
  require sent.first_code.value == own.first_code.value.renamed(name)
  claim if Puzzle.made(own) is some(before) {
    Puzzle.made(sent) is some(after)
      and after.level == before.level
      and after.first_title == name
      and after.par?.elder.strands == before.par?.elder.strands
      and after.par?.score == before.par?.score
  }

  if Puzzle.made(own) is not none and own.first_code.value.contents() is some(contents) {
    (design, renamed) = (contents.design, Design { ..contents.design, name })
    a_name_is_only_a_label(design, name)
    (a, b) = (
      Network.regrown(design.level(), contents.elder),
      Network.regrown(renamed.level(), contents.elder),
    )
    prove renamed.lacks().is_empty()
    order_makes_no_difference(a, b)
  }
}

pub fn Puzzle.draft(design: Design) -> Puzzle {
  claim result.level == design.level() and result.first_title == design.name

  Puzzle { id: :draft, level: design.level(), par: none, first_title: design.name }
}

// Only a made log can be given a new name.
pub fn Puzzle.title_given(self, new_name: FinishedName?) -> Text {
  if @id is :made(_) and new_name is some(name) { name } else { @first_title }
}

pub fn Puzzle.stars_for(self, score: Score) -> Stars {
  claim every par: Par {
    if @par == par { result == score.stars(par.score) }
  }

  claim if @id == :draft { result == 0 }

  if @par is some(par) { score.stars(par.score) } else { 0 }
}

// Shows what a log looks like without running the elder's search, which settles a wild log's
// growth.
pub fn glimpse(number: LogNumber) -> Level {
  if number <= handmade.size { handmade[number - 1] } else { wild_level(number) }
}

pub fn numbered_title(number: LogNumber) -> Text {
  "{number}. {if number <= handmade.size { handmade_logs[number - 1].name } else { "Wild Log" }}"
}

fn remembered_network(number: LogNumber) -> Network {
  var network = Network(handmade[number - 1])
  for pores in remembered.threads_by_log[number - 1] { network.grow_all(strands_along(pores)) }
  network
}
