// The figures and tools below the log, while the player is growing.
import icons { Icon }
import ./parts { IconButton, SlugIcon }
import ./commands { Command }
import ./game
import ./hand
import ./words

pub view Workbench() {
  <section class="panel" aria-label="Tools">
    <div class="standing"><Figures/><BackToBest/></div>
    <Tools/>
    <button
      class="release"
      disabled={not commands.is_allowed(:release)}
      on.click={commands.run(:release)}
    >
      for _ in 0..game.puzzle.level.slugs { <SlugIcon/> }
      "Release the {words.slugs}"
    </button>
  </section>
}

view Figures() {
  level = game.puzzle.level

  <dl class="figures">
    <div class="growth">
      <dt>"Growth left"</dt>
      <dd>
        <span id="growth"><b>{hand.preview.growth_left}</b>" of {level.growth}"</span>
        <span class="gauge">
          <span style.width="{100 * hand.preview.growth_left / level.growth}%"></span>
        </span>
      </dd>
    </div>
    <div>
      <dt>"Glowing"</dt>
      <dd id="glowing"><b>{hand.lights_glowing}</b>" of {level.mushrooms.size}"</dd>
    </div>
    if game.puzzle.par is some(par) {
      <div>
        <dt>"Par score"</dt>
        <dd id="target"><b>{par.score.points()}</b></dd>
      </div>
    }
  </dl>
}

view BackToBest() {
  <button
    class="back-to-best"
    aria-label={Command.back_to_best.label}
    aria-describedby="best-score"
    disabled={not commands.is_allowed(:back_to_best)}
    on.click={commands.run(:back_to_best)}
  >
    {Command.back_to_best.label}
    <small id="best-score">
      if game.best_points is some(points) { "{points} points" } else { "none yet" }
    </small>
  </button>
}

view Tools() {
  <div class="buttons tools">
    <div class="segmented" role="group" aria-label="Tool">
      <button aria-pressed={hand.tool == :grow} on.click={commands.run(:grow)}>
        <Icon name={icons.sprout}/>"Grow"
      </button>
      <button aria-pressed={hand.tool == :prune} on.click={commands.run(:prune)}>
        <Icon name={icons.scissors}/>"Prune"
      </button>
    </div>
    <IconButton command={:undo}><Icon name={icons.undo_2}/></IconButton>
    <IconButton command={:redo}><Icon name={icons.redo_2}/></IconButton>
    <IconButton command={:clear}><Icon name={icons.trash_2}/></IconButton>
  </div>
}
