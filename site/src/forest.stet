// The dialog in which a log is chosen.
import icons { Icon }
import widgets/dialog
import ./parts { Sheet, SlugIcon }
import ./commands { Command }
import ./game
import ./picture/layout { Layout }
import ./puzzles/puzzle { LogId, MadeId, Puzzle, glimpse, numbered_title }
import ./renaming { RenameDialog }
import ./rules/lattice { Pore, Strand }
import ./rules/level { Level }
import ./sharing
import ./verdict { StarRow }
import ./words

// Each made log that has been read so far. One that was forged may have no puzzle, and isn't
// listed.
var puzzles_by_id = Map<MadeId, Puzzle?>()

pub view Forest() {
  <Sheet title="The forest floor">
    <div class="making">
      <button class="primary" on.click={commands.run(:make_log)}>
        <Icon name={icons.paintbrush}/>{Command.make_log.label}
      </button>
      <button
        aria-label={Command.start_from_log.label}
        aria-describedby="open-log"
        on.click={commands.run(:start_from_log)}
      >
        {Command.start_from_log.label}
        <small id="open-log">{game.progress.title(game.chosen)}</small>
      </button>
    </div>
    <ul class="forest">
      for number in game.progress.logs_on_offer() {
        <li>
          <LogCard
            id="log-{number}"
            log={:numbered(number)}
            name={numbered_title(number)}
            level={glimpse(number)}
            on.click={commands.open_log(Puzzle(number))}
          />
        </li>
      }
    </ul>
    <MadeLogs/>
  </Sheet>
}

view MadeLogs() {
  // The dialog outlasts the card, if another tab removes the log.
  var renaming: Puzzle? = none
  var was_too_late = false
  live ids = game.progress.made.keys()
  live puzzles = @ids.filter_map(id => @puzzles_by_id.get(id) else none)

  // Scoring a full log's elder takes a moment, so the page is drawn in between.
  task read_new_logs {
    restart on @ids

    var last_drawn = Clock.monotonic()
    for id in copy @ids {
      if not @puzzles_by_id.has(id) { @puzzles_by_id[id] = Puzzle.made(id) }
      if Clock.monotonic() - last_drawn > 100ms {
        _ = await Window.next_frame()
        last_drawn = Clock.monotonic()
      }
    }
  }

  <h3>"Made logs"</h3>
  if @was_too_late {
    <p class="too-late" role="alert">{words.why_not_renamed(:gone)}</p>
  }
  if @ids.is_empty() {
    <p class="muted">"The logs that you finish, and those that friends send you, will lie here."</p>
  }
  <ul class="forest" id="made" tabindex="-1">
    for puzzle in @puzzles key puzzle.id {
      name = game.progress.title(puzzle)
      <li>
        <LogCard
          log={puzzle.id}
          name={name}
          level={puzzle.level}
          par={puzzle.par?.score.points()}
          on.click={commands.open_log(puzzle)}
        />
        <div class="buttons">
          <button
            class="ghost"
            aria-label="Copy link to {name}"
            on.click={sharing.copy_link(puzzle)}
          >
            <Icon name={icons.link}/>"Copy link"
          </button>
          <button
            class="ghost"
            aria-label="Rename {name}"
            on.click={
              @renaming = puzzle
              @was_too_late = false
            }
          >
            <Icon name={icons.pencil}/>"Rename"
          </button>
          <button class="ghost icon" aria-label="Remove {name}" on.click={ask_to_remove(puzzle)}>
            <Icon name={icons.trash_2}/>
          </button>
        </div>
      </li>
    }
  </ul>
  if @renaming is some(puzzle) and puzzle.id is :made(id) {
    <RenameDialog
      id={id}
      name={game.progress.title(puzzle)}
      on.close={@renaming = none}
      on.gone={@was_too_late = true}
    />
  }
}

action ask_to_remove(puzzle: Puzzle) {
  skip if running

  :made(id) = puzzle.id else return
  is_sure = await dialog.confirm(
    "Remove “{game.progress.title(puzzle)}”?",
    detail: "Your network, points and stars in it go too. Only its link can bring the log back.",
    accept: "Remove",
    is_destructive: true,
  )
  if is_sure { game.remove_log(id) }
}

view LogCard(log: LogId, name: Str, level: Level, par: Int? = none, ...button) {
  record = game.progress.record(log)

  <button class="plain log-card" aria-current={log == game.chosen.id} ...>
    <Thumbnail level={level} strands={record.strands}/>
    <strong>{name}</strong>
    if par is some(points) { <small class="par">"Par {points}"</small> }
    <span class="facts">
      <StarRow stars={record.stars}/>
      <span class="best">
        if record.points > 0 { "{record.points}" }
      </span>
      <span class="slugs" role="img" aria-label={level.slugs.with_noun("slug", "slugs")}>
        for _ in 0..level.slugs { <SlugIcon/> }
      </span>
    </span>
  </button>
}

view Thumbnail(level: Level, strands: [Strand]) {
  <svg class="thumbnail" viewBox="0.7 1.2 16 8" aria-hidden="true">
    for i, strand in strands key i {
      (from, to) = (Layout.lying.spot(strand.low), Layout.lying.spot(strand.high))
      <line x1={from.x} y1={from.y} x2={to.x} y2={to.y}/>
    }
    <g class="food"><Dots pores={level.food}/></g>
    <g class="mushrooms"><Dots pores={level.mushrooms}/></g>
  </svg>
}

view Dots(pores: [Pore]) {
  for pore in pores {
    spot = Layout.lying.spot(pore)
    <circle cx={spot.x} cy={spot.y} r="0.36"/>
  }
}
