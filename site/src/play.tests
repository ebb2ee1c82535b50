import ./rules/lattice { joining }
import ./rules/thread { Thread }

type Step = grow | clear | undo | redo | release | skip | show_elder | keep_growing

test "Undo and Redo agree with a plain list of networks, whatever the slugs do" (
  steps: List<Step>,
) {
  var play = Play(Puzzle(1), Progress {})
  var versions: List<Network> = [play.network], at = 0
  for step in steps {
    match step {
      :grow | :clear => {
        var changed = if step == :grow { play.network } else { Network(play.puzzle.level) }
        var thread = Thread(at % 14)
        _ = thread.reach(at % 14 + 1, changed)
        if step == :grow { changed.grow_all([joining(at % 14, at % 14 + 1)]) }
        is_step = changed != versions[at]
        expect play.change_network(if step == :grow { :grow(thread) } else { :clear }) == is_step
        if is_step {
          at += 1
          versions.truncate(at)
          versions.push(changed)
        }
      }
      :undo => {
        expect play.undo() == (at > 0)
        at = max(at - 1, 0)
      }
      :redo => {
        expect play.redo() == (at < versions.size - 1)
        at = min(at + 1, versions.size - 1)
      }
      :release => play.release_slugs()
      :skip => play.skip_hunt()
      :show_elder => play.toggle_elder()
      :keep_growing => play.keep_growing()
    }

    expect play.network == versions[at]
  }
}
