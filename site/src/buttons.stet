import ./commands { Command }

// A button that shows only an icon, and gives its command's name in a tooltip.
pub view IconButton(command: Command, children: view()) {
  <button
    class="ghost icon"
    aria-label={command.label}
    data-tip={command.label}
    disabled={not commands.is_allowed(command)}
    on.click={commands.run(command)}
  >
    children()
  </button>
}
