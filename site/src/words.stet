// The sentences that the page says about the game.
import ./game
import ./hand
import ./rules/network { Refusal }

pub live guidance = guidance_now()

fn guidance_now() -> Text {
  if hand.refusal is some(refusal) { return explain(refusal) }
  if game.puzzle.number == 1 and game.network.strands.is_empty() {
    return "Drag from the acorn to each mushroom. A mushroom glows once it's fed."
  }

  game.puzzle.level.advice
}

table explain(refusal: Refusal) -> Str {
  :knot          => "Nothing grows through a knot. Go round it."
  :out_of_growth => "There isn't enough growth left. Prune a thread to get some back."
}
