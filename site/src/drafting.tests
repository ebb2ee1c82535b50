import ./rules/design { Brush, blank }

type Step = paint(Brush, Bool) | grow(Bool) | rename(Bool) | undo | redo

test "Undo and Redo agree with a plain list of designs, and leave the name alone" (
  steps: List<Step>,
) {
  var drafting = Drafting(blank), versions: List<Design> = [blank], at = 0, name: Name = "My log"
  for step in steps[..min(steps.size, drafting.history.max_steps)] {
    var change: Edit? = none
    match step {
      :paint(brush, is_long) => change = :stroke(brush, if is_long { [0, 1, 2, 3, 4] } else { [2] })
      :grow(is_lean) => change = :growth(if is_lean { 5 } else { 30 })
      :rename(is_short) => {
        name = if is_short { "A" } else { "Another" }
        drafting.rename(name)
      }
      :undo => {
        drafting.undo()
        at = max(at - 1, 0)
      }
      :redo => {
        drafting.redo()
        at = min(at + 1, versions.size - 1)
      }
    }

    if change is some(made) {
      var next = copy versions[at]
      expect drafting.apply(made) == next.apply(made)
      if next != versions[at] {
        at += 1
        versions.truncate(at)
        versions.push(next)
      }
    }

    expect drafting.design == Design { ..versions[at], name }
    expect drafting.history.can_undo() == (at > 0)
  }
}
