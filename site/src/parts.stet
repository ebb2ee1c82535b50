import icons { Icon }
import widgets/dialog { Dialog }
import ./commands { Command }

// A button that shows only an icon, and gives its command's name in a tooltip.
pub view IconButton(command: Command, children: view()) {
  <button
    class="ghost icon"
    aria-label={command.label}
    data-tip={command.label}
    disabled={not commands.is_allowed(command)}
    on.click={commands.run(command)}
  >
    children()
  </button>
}

pub view Sheet(title: Str, children: view()) {
  <Dialog class="leaflet" aria-label={title} on.close={commands.close_popup()}>
    <header>
      <h2>{title}</h2>
      <button class="ghost icon" aria-label="Close" on.click={commands.close_popup()}>
        <Icon name={icons.x}/>
      </button>
    </header>
    children()
  </Dialog>
}

// The icon set has a snail, but nothing without a shell.
pub view SlugIcon() {
  <svg class="slug-icon" viewBox="0 0 28 20" aria-hidden="true">
    <path d="M1 18C7 16 9 10 15 11c3 0 3-4 6-4 5 0 5 11-2 11zM20 7l-2-5M23 7l3-5"/>
  </svg>
}

// Nor has it a mushroom.
pub view MushroomIcon() {
  <svg viewBox="0 0 24 24" aria-hidden="true">
    <path fill="currentColor" d="M2 13a10 10 0 0 1 20 0zM10 14h4l.5 6a2.5 2 0 0 1-5 0z"/>
  </svg>
}
