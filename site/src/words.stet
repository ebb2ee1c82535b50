// The sentences that the page says about the game.
import ./editor { Objection }
import ./game
import ./hand
import ./progress { RenameRefusal }
import ./rules/design { Lack, max_food, max_mushrooms, max_name_length }
import ./rules/glow { lights }
import ./rules/level { max_growth }
import ./rules/network { Refusal }
import ./rules/score { Score }

pub live slugs = if game.puzzle.level.slugs == 1 { "slug" } else { "slugs" }
pub live guidance = guidance_now()
live trouble = describe_trouble(game.notices.has(:bad_link), game.notices.has(:lost_progress))

// What it would take to finish the draft, or what finishing it would give.
pub live prospect = if game.can_finish {
  "Finish now, and your best try sets par at {game.progress.draft.record.points}."
} else {
  "To finish this log, keep a light in a try."
}

fn guidance_now() -> Text {
  if game.is_editing { return guidance_for_maker() }
  if game.is_hunting {
    return "The {@slugs} {if game.puzzle.level.slugs == 1 { "is" } else { "are" }} studying your network."
  }

  if game.is_showing_elder {
    return "This is the elder's network. Yours is as you left it."
  }

  if game.verdict is some(verdict) { return damage_report(verdict.own.lights) }
  if hand.refusal is some(refusal) { return explain(refusal) }
  if hand.pin is not none {
    return "Now pick where this thread ends, or the same spot to drop it."
  }

  if @trouble is some(sentence) { return sentence }
  if hand.tool == :prune {
    return "Swipe across a strand to prune it. You get its growth back."
  }

  if game.is_first_move {
    return "Drag from the acorn to each mushroom. A mushroom glows once it's fed."
  }

  if game.mode == :trying { @prospect } else { game.puzzle.level.advice }
}

fn guidance_for_maker() -> Text {
  if editor.objection is some(objection) { return limit(objection) }
  if @trouble is some(sentence) { return sentence }
  match game.design.lacks().map(lack => lacking(lack)) {
    [one] => "This log is missing {one}."
    [one, other] => "This log is missing {one} and {other}."
    [first, second, third] => "This log is missing {first}, {second} and {third}."
    else => if game.can_finish { @prospect } else { "Paint the wood as you like, and then try it." }
  }
}

table lacking(lack: Lack) -> Str {
  :food     => "food"
  :mushroom => "a mushroom"
  :name     => "a name"
}

fn limit(objection: Objection) -> Text {
  match objection {
    :too_many(:food) => "A log has at most {max_food} food. Remove one to place another."
    :too_many(:mushrooms) =>
      "A log has at most {max_mushrooms} mushrooms. Remove one to place another."
    :bad_growth => "A log's growth is a whole number from 1 to {max_growth}."
    :long_name => "A name has at most {max_name_length} characters."
  }
}

pub fn why_not_renamed(refusal: RenameRefusal) -> Text {
  match refusal {
    :blank => "A log needs a name, with more than spaces in it."
    :too_long => limit(:long_name)
    :duplicate => "You already have this very log under that name. Choose another."
    :gone => "That log was removed in another tab, so it couldn't be renamed."
  }
}

table describe_trouble(has_bad_link: Bool, has_lost_progress: Bool) -> Str? {
  true  | true  => "The link couldn't be read. Some saved progress couldn't be read."
  true  | false => "The link couldn't be read."
  false | true  => "Some saved progress couldn't be read."
  false | false => none
}

table explain(refusal: Refusal) -> Str {
  :knot          => "Nothing grows through a knot. Go round it."
  :out_of_growth => "There isn't enough growth left. Prune a thread to get some back."
}

fn damage_report(left: Int) -> Text {
  before = lights(game.network, [])
  glowing = "{left} of {game.puzzle.level.mushrooms.size} glowing"
  if before == 0 {
    return "No mushroom was joined to food, so there was no light to put out."
  }

  if left == before {
    return "Foiled! The {@slugs} couldn't put out a single light, which leaves {glowing}."
  }

  "Chomp! The {@slugs} put out {(before - left).with_noun("light", "lights")}, which leaves {glowing}."
}

pub fn compare(score: Score, elder: Score) -> Text {
  lead = score.points() - elder.points()
  if lead > 0 { return "You've beaten the elder fungus by {lead}!" }
  if lead == 0 { return "You've matched the elder fungus." }
  if score.lights == elder.lights { return "The elder fungus did it with {-lead} less growth." }
  "The elder fungus kept {elder.lights.with_noun("light", "lights")} here."
}
