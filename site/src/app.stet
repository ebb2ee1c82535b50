// Foxfire and the Slug: grow a fungus that stays alight after the worst possible bite.
import icons { Icon }
import widgets/dialog { ConfirmDialog }
import widgets/toasts { ToastList }
import widgets/tooltips { Tooltips }
import ./board { Board }
import ./browser_save { shared_progress }
import ./commands
import ./editor
import ./forest { Forest }
import ./game
import ./hand
import ./help { Help, Legend }
import ./maker { DraftButtons, Maker }
import ./parts { IconButton }
import ./sharing { LinkDialog }
import ./sound
import ./verdict { Suspense, VerdictPanel }
import ./words
import ./workbench { Workbench }

// A made log may be the only copy.
claim before game.remove_log(_) { dialog.confirm returned true }

// Otherwise a tab that had missed another's save could write over it.
claim before shared_progress.change(_) { shared_progress.catch_up called }

view Page() {
  <main class="game dark" on.keydown={commands.press_key(event)}>
    <Masthead/>
    <p
      class="message"
      class.refused={hand.refusal is not none or editor.objection is not none}
      role="status"
    >
      {words.guidance}
    </p>
    <Board/>
    <Legend/>
    if game.is_editing {
      <Maker/>
    } else if game.verdict is some(verdict) {
      <VerdictPanel verdict={verdict}/>
    } else if game.is_hunting {
      <Suspense/>
    } else {
      <Workbench/>
    }
    if commands.popup == :forest { <Forest/> }
    if commands.popup == :help { <Help/> }
    <LinkDialog/>
    <ConfirmDialog/>
    <ToastList/>
    <Tooltips/>
  </main>
}

view Masthead() {
  live is_made_log = game.mode == :playing and game.puzzle.id is :made(_)

  <header class="masthead" class.crowded={@is_made_log or game.mode != :playing}>
    <h1>"Foxfire " <span>"and the Slug"</span></h1>
    <h2>
      {if game.mode == :playing { game.progress.title(game.puzzle) } else { game.design.name }}
    </h2>
    <div class="buttons">
      if game.mode != :playing { <DraftButtons/> }
      if @is_made_log {
        <button class="ghost" aria-label="Copy link" on.click={sharing.copy_link(game.puzzle)}>
          <Icon name={icons.link}/><span class="wide-only">"Copy link"</span>
        </button>
      }
      <button class="ghost" aria-label="Choose a log" on.click={commands.run(:choose_log)}>
        <Icon name={icons.trees}/><span class="wide-only">"Choose a log"</span>
      </button>
      <button
        class="ghost icon"
        aria-label="Mute"
        data-tip="Mute"
        aria-pressed={not sound.is_on}
        on.click={sound.toggle()}
      >
        <Icon name={if sound.is_on { icons.volume_2 } else { icons.volume_x }}/>
      </button>
      <IconButton command={:help}><Icon name={icons.circle_question_mark}/></IconButton>
    </div>
  </header>
}
