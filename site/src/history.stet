// What can be undone, in a log or in the maker.
import extra/undo { History }

const max_undo_steps = 200

pub fn empty_history<T>() -> History<T> { History.new(max_steps: max_undo_steps) }
