// Makes the maker's edits, and keeps the reason for the last one that was refused.
import ./game
import ./rules/design { Allowance, Edit, Excess, Name }

pub type Objection = too_many(Excess) | bad_growth | long_name

var last_objection: Objection? = none

// Typed growth counts as the next press begins, and a refusal stops that press: it doesn't paint,
// try or finish, and nothing else that it does wipes the reason. This lasts until the next one.
pub var is_press_stopped = false

pub live objection = if @is_press_stopped { Objection.bad_growth } else { @last_objection }

pub fn apply(change: Edit) { note_excess(game.change_design(change)) }

// A stroke that's still being made is explained as it goes.
pub fn note_excess(excess: Excess?) { @last_objection = excess.map(it => Objection.too_many(it)) }

pub fn set_name(typed: Str) {
  name = Name.of(typed) else {
    @last_objection = :long_name
    return
  }

  forget_objection()
  game.rename_draft(name)
}

pub fn set_growth(typed: Str) {
  growth = Allowance.of(typed.trim().to_int() else 0)
  @is_press_stopped = growth is none
  if growth is some(allowed) { apply(:growth(allowed)) } else { @last_objection = :bad_growth }
}

pub fn forget_objection() { @last_objection = none }

pub fn allow_next_press() { @is_press_stopped = false }
