// The dialog in which a log is chosen.
import ./parts { Sheet, SlugIcon }
import ./commands
import ./game
import ./picture/layout { Layout }
import ./puzzles/puzzle { LogNumber, glimpse }
import ./rules/lattice { Pore, Strand }
import ./rules/level { Level }
import ./verdict { StarRow }

pub view Forest() {
  <Sheet title="The forest floor">
    <ul class="forest">
      for number in game.progress.logs_on_offer() { <li><LogCard number={number}/></li> }
    </ul>
  </Sheet>
}

view LogCard(number: LogNumber) {
  level = glimpse(number)
  record = game.progress.record(number)

  <button
    class="plain"
    id="log-{number}"
    aria-current={number == game.puzzle.number}
    on.click={commands.open_log(number)}
  >
    <Thumbnail level={level} strands={record.strands}/>
    <strong>"{number}. {level.name}"</strong>
    <span class="facts">
      <StarRow stars={record.stars}/>
      <span class="best">
        if record.points > 0 { "{record.points}" }
      </span>
      <span class="slugs" role="img" aria-label={level.slugs.with_noun("slug", "slugs")}>
        for _ in 0..level.slugs { <SlugIcon/> }
      </span>
    </span>
  </button>
}

view Thumbnail(level: Level, strands: [Strand]) {
  <svg class="thumbnail" viewBox="0.7 1.2 16 8" aria-hidden="true">
    for i, strand in strands key i {
      (from, to) = (Layout.lying.spot(strand.low), Layout.lying.spot(strand.high))
      <line x1={from.x} y1={from.y} x2={to.x} y2={to.y}/>
    }
    <g class="food"><Dots pores={level.food}/></g>
    <g class="mushrooms"><Dots pores={level.mushrooms}/></g>
  </svg>
}

view Dots(pores: [Pore]) {
  for pore in pores {
    spot = Layout.lying.spot(pore)
    <circle cx={spot.x} cy={spot.y} r="0.36"/>
  }
}
