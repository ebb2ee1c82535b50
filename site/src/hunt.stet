// The slugs' visit, as it plays out. Its result is settled from the start, and this is the timing.
import ./rules/lattice { Strand }
import ./rules/score { Attack }

pub table Act | start: F64 | length: F64 {
  arriving    | 0.0        | 1.0
  studying    | 1.0        | 1.4
  closing_in  | 2.4        | 0.9
  chewing     | 3.3        | 0.5
  swallowing  | 3.8        | 0.8
  finished    | 4.6        | 1.0
}

pub data Hunt { attack: Attack, seconds: F64 = 0.0 }

pub fn Hunt.has_reached(self, act: Act) -> Bool { @seconds >= act.start }

pub fn Hunt.act(self) -> Act { Act.all.last_where(act => @has_reached(act)) else :arriving }

// This is 0 before the act, and 1 after it.
pub fn Hunt.progress(self, act: Act) -> F64 {
  ((@seconds - act.start) / act.length).clamp(0.0, 1.0)
}

pub fn Hunt.bites_so_far(self) -> List<Strand> {
  // The gaps beside a verdict are the bites that were scored.
  claim if @has_reached(:finished) { result == @attack.bites }

  if @has_reached(:swallowing) { @attack.bites } else { [] }
}
