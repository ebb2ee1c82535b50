// The rules, as the player is told them.
import widgets/shortcuts
import ./commands
import ./parts { Sheet }
import ./rules/design { max_food, max_mushrooms, max_name_length }
import ./rules/level { Wood, max_growth, price_between }
import ./rules/score { points_per_light }
import ./verdict { StarRow }

pub view Help() {
  <Sheet title="How to play">
    <div class="help">
      <section>
        <h3>"Grow"</h3>
        <p>
          "Drag to grow a thread, or tap its two ends. A mushroom glows when an unbroken path joins it to an acorn."
        </p>
        <p>
          "Threads join wherever they meet, and threads on top of each other count as one strand. Each step costs the price of the harder wood at its two ends."
        </p>
        <Legend/>
      </section>
      <section>
        <h3>"Survive"</h3>
        <p>
          "The slug bites one strand, and always one that darkens the most mushrooms. So give each mushroom two ways to food that share no strand."
        </p>
        <p>
          "Two slugs plan their bites together, and then it takes three ways. Try as often as you like, since bitten strands grow back."
        </p>
      </section>
      <section>
        <h3>"Score"</h3>
        <p>
          "Each light that survives is worth {points_per_light}, and each unit of growth that you saved is worth 1. A dark log scores nothing. An elder fungus has been in each log before you, and its score is par."
        </p>
        <ul>
          <li><StarRow stars={1}/>"Keep a light."</li>
          <li><StarRow stars={2}/>"Keep as many as the elder."</li>
          <li><StarRow stars={3}/>"Match its score, or beat it."</li>
        </ul>
        <p>
          "Each log keeps the network that earned your best score, so feel free to experiment. “Back to my best” shows that score, and puts that network in place of the one in the log. Undo takes it back."
        </p>
      </section>
      <section>
        <h3>"Make a log"</h3>
        <p>
          "Under “Choose a log”, “Make a log” opens your draft, and “Start from this log” fills it with the log that's open. Choose a brush, and tap or drag to paint wood, or to place or remove food and mushrooms."
        </p>
        <p>
          "A log has 1 to {max_food} food, 1 to {max_mushrooms} mushrooms, 1 to {max_growth} growth, one or two slugs, and a name of up to {max_name_length} characters."
        </p>
        <p>
          "“Try it” plays the draft, and “Edit” goes back. Keep a light, and you can “Finish”. Then you're the elder, and your best try is par. Any edit but a new name forgets that try, and only the name of a finished log can change."
        </p>
      </section>
      <section>
        <h3>"Send it"</h3>
        <p>
          "“Copy link” gives a link that holds a made log and its elder's way, but none of your progress. Whoever opens it gets the log in their own “Made logs”, where it can be removed too."
        </p>
        <p>
          "“Rename”, on a made log's card, gives it a new name and keeps all your progress. Links that you copy from then on have that name."
        </p>
      </section>
      <section>
        <h3>"Keys"</h3>
        <p>"On the log, the arrow keys move and Space taps. The right mouse button prunes."</p>
        <p>"In the maker, 1 to 7 choose a brush. Hold Space as you move to paint a stroke."</p>
        <shortcuts.Sheet commands={commands.with_keys}/>
      </section>
    </div>
  </Sheet>
}

pub view Legend() {
  <ul class="legend" aria-label="What a step costs">
    for wood in Wood.all {
      <li class="wood-{wood.name}">
        {wood.name}" "
        <b>
          if wood == :knot { "blocks" } else { "{price_between(wood, wood)}" }
        </b>
      </li>
    }
  </ul>
}
