// The panel below the log, while the slugs are out and once they've bitten.
import icons { Icon }
import ./commands
import ./game
import ./play { Verdict }
import ./rules/score { Stars, points_per_light }
import ./words

pub view Suspense() {
  <section class="panel" aria-label="The hunt">
    <button autofocus on.click={commands.run(:skip)}>"Skip"</button>
    <p class="suspense">"Hold your breath…"</p>
  </section>
}

pub view VerdictPanel(verdict: Verdict) {
  (score, shown, par) = (verdict.own, verdict.shown, game.puzzle.par)

  <section class="panel verdict" aria-label="Result">
    <div class="total">
      <b id="points">{shown.points()}</b>
      if par is not none { <StarRow stars={verdict.stars}/> }
    </div>
    <div class="reckoning">
      <p id="sum">
        if shown.lights == 0 {
          "A dark log scores nothing."
        } else {
          "{shown.lights.with_noun("light", "lights")} × {points_per_light} + {shown.saved} growth saved"
        }
      </p>
      <p id="comparison">
        if game.is_showing_elder {
          "You scored {score.points()}."
        } else if par is some(elders) {
          "{words.compare(score, elders.score)}"
        } else {
          "{words.prospect}"
        }
      </p>
    </div>
    <div class="buttons">
      if par is not none {
        <button
          class="ghost"
          aria-pressed={game.is_showing_elder}
          on.click={commands.run(:show_elder)}
        >
          "Elder's way"
        </button>
      }
      <button autofocus on.click={commands.run(:keep_growing)}>"Keep growing"</button>
      if par is not none {
        <button
          class.primary={game.puzzle.stars_for(score) >= 2}
          on.click={commands.run(:next_log)}
        >
          "Next log"
        </button>
      }
    </div>
  </section>
}

pub view StarRow(stars: Stars) {
  <span class="stars" role="img" aria-label="{stars} of 3 stars">
    for star in 1..=3 {
      <span class.earned={star <= stars}><Icon name={icons.star}/></span>
    }
  </span>
}
