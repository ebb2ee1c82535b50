// Foxfire and the Slug: grow a fungus that stays alight after the worst possible bite.
import ./board { Board }
import ./game
import ./hand
import ./words
import ./workbench { Workbench }

view Page() {
  <main class="game dark">
    <header class="masthead">
      <h1>"Foxfire " <span>"and the Slug"</span></h1>
      <h2>{game.puzzle.level.name}</h2>
    </header>
    <p class="message" class.refused={hand.refusal is not none} role="status">{words.guidance}</p>
    <Board/>
    <Workbench/>
  </main>
}
