// The draft as it's being edited, with what can be undone.
import extra/undo { History }
import ./history { empty_history }
import ./rules/design { Design, Edit, Excess, Name }

pub type Drafting { pub readonly design: Design, pub readonly history: History<Design> }
  claim every method except [rename, follow] { @design.name == old @design.name }

pub fn Drafting.new(design: Design) -> Drafting { Drafting { design, history: empty_history() } }

// An edit that makes no difference isn't a step for Undo.
pub fn Drafting.apply(edit self, change: Edit) -> Excess? {
  before = copy @design
  excess = @design.apply(change)
  if @design != before { @history.record(before) }
  excess
}

pub fn Drafting.rename(edit self, name: Name) {
  claim @design == Design { ..old @design, name }

  @design.name = name
}

pub fn Drafting.undo(edit self) {
  var earlier = copy @design
  if @history.undo(edit earlier) { @design = Design { ..earlier, name: @design.name } }
}

pub fn Drafting.redo(edit self) {
  var later = copy @design
  if @history.redo(edit later) { @design = Design { ..later, name: @design.name } }
}

// Takes in the saved design. Another tab's edit can't be undone from here.
pub fn Drafting.follow(edit self, saved: Design) {
  claim @design == saved

  if not saved.plays_like(@design) { @history.clear() }
  @design = saved
}
