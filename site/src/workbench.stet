// The figures and tools below the log, while the player is growing.
import ./game
import ./hand
import ./rules/glow { lights }

pub view Workbench() {
  <section class="panel" aria-label="Tools">
    <Figures/>
  </section>
}

view Figures() {
  level = game.puzzle.level

  <dl class="figures">
    <div class="growth">
      <dt>"Growth left"</dt>
      <dd>
        <span id="growth"><b>{hand.draft.growth_left}</b>" of {level.growth}"</span>
        <span class="gauge">
          <span style.width="{100 * hand.draft.growth_left / level.growth}%"></span>
        </span>
      </dd>
    </div>
    <div>
      <dt>"Glowing"</dt>
      <dd id="glowing"><b>{lights(hand.draft, [])}</b>" of {level.mushrooms.size}"</dd>
    </div>
  </dl>
}
