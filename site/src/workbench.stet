// The figures and tools below the log, while the player is growing.
import icons { Icon }
import ./commands
import ./game
import ./hand
import ./rules/glow { lights }
import ./words

pub view Workbench() {
  <section class="panel" aria-label="Tools">
    <Figures/>
    <button
      class="release"
      disabled={not commands.is_allowed(:release)}
      on.click={commands.run(:release)}
    >
      <Icon name={icons.snail}/>"Release the {words.slugs}"
    </button>
  </section>
}

view Figures() {
  level = game.puzzle.level

  <dl class="figures">
    <div class="growth">
      <dt>"Growth left"</dt>
      <dd>
        <span id="growth"><b>{hand.draft.growth_left}</b>" of {level.growth}"</span>
        <span class="gauge">
          <span style.width="{100 * hand.draft.growth_left / level.growth}%"></span>
        </span>
      </dd>
    </div>
    <div>
      <dt>"Glowing"</dt>
      <dd id="glowing"><b>{lights(hand.draft, [])}</b>" of {level.mushrooms.size}"</dd>
    </div>
    <div>
      <dt>"To match"</dt>
      <dd id="target"><b>{game.puzzle.target.points()}</b></dd>
    </div>
  </dl>
}
