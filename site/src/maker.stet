// The brushes and settings below the log, while the draft is being edited.
import icons { Icon }
import ./commands { Command }
import ./editor
import ./game
import ./growth_field { GrowthField }
import ./hand
import ./parts { IconButton, MushroomIcon, SlugIcon }
import ./rules/design { Brush }
import ./rules/level { SlugCount }

pub view Maker() {
  <section class="panel maker" aria-label="Tools">
    <div class="brushes" role="group" aria-label="Brush">
      for brush in Brush.all {
        <button
          class="plain"
          aria-pressed={hand.brush == brush}
          on.click={commands.pick_brush(brush)}
        >
          <Swatch brush={brush}/>{commands.brush_label(brush)}
        </button>
      }
    </div>
    <div class="settings">
      <label class="name">
        "Name"
        <input autocomplete="off" value="{game.design.name}" on.input={editor.set_name(value)}/>
      </label>
      <GrowthField/>
      <div class="slug-count" role="group" aria-label="Slugs">
        "Slugs"
        <div class="segmented">
          <SlugChoice count={1} label="One slug"/>
          <SlugChoice count={2} label="Two slugs"/>
        </div>
      </div>
      <div class="buttons tools">
        <IconButton command={:undo}><Icon name={icons.undo_2}/></IconButton>
        <IconButton command={:redo}><Icon name={icons.redo_2}/></IconButton>
      </div>
    </div>
  </section>
}

// These are in the masthead, so that they keep their place whichever panel is below the log.
pub view DraftButtons() {
  <div class="buttons draft-buttons">
    <DraftButton
      command={if game.is_editing { Command.try_draft } else { Command.stop_trying }}
      class.try={game.is_editing}
    />
    <DraftButton command={:finish} class="primary"/>
  </div>
}

view DraftButton(command: Command, ...button) {
  // A refusal stops just one click, since a screen reader's next may come with no press before it.
  fn click() {
    if editor.is_press_stopped { editor.allow_next_press() } else { commands.run(command) }
  }

  <button disabled={not commands.is_allowed(command)} on.click={click()} ...>
    {command.label}
  </button>
}

view Swatch(brush: Brush) {
  match brush {
    :food => <span class="swatch food"><Icon name={icons.nut}/></span>
    :mushroom => <span class="swatch mushroom"><MushroomIcon/></span>
    :remove => <span class="swatch"><Icon name={icons.eraser}/></span>
    else => <span class="swatch wood wood-{brush.name}"></span>
  }
}

view SlugChoice(count: SlugCount, label: Str) {
  <button
    aria-label={label}
    aria-pressed={game.design.slugs == count}
    on.click={editor.apply(:slugs(count))}
  >
    "{count}"<SlugIcon/>
  </button>
}
