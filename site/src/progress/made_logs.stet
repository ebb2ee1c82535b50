// Made logs: the ids that they're known by, their names, and their removal.
part of progress

// What any log is called now.
pub fn Progress.title(self, puzzle: Puzzle) -> Text { puzzle.title_given(@record(puzzle.id).name) }

// What a link to the log holds, under its present name.
pub fn Progress.code_of(self, made: MadeId) -> Code {
  claim if made.first_code.value.contents() is some(first) {
    name = @record(:made(made)).name else first.design.name
    result.contents() == Contents { ..first, design: Design { ..first.design, name } }
  }

  first = made.first_code.value
  if @record(:made(made)).name is some(name) { first.renamed(name) } else { first }
}

fn Progress.find_made(self, code: Code) -> MadeId? {
  @made.keys().first_where(made => @code_of(made) == code)
}

// The made log that has this code by now, or else an id to add it under.
pub fn Progress.id_for(self, code: Code) -> MadeId {
  // A link never opens another log, or the same one under another name, and never adds one twice.
  claim @code_of(result) == code
  claim @made.has(result) == any made, _ in @made { @code_of(made) == code }
  claim if result.first_code.value.contents() is some(first) {
    code.contents() is some(linked)
      and first.design.plays_like(linked.design)
      and first.elder == linked.elder
  }

  claim not @is_retired(result)

  @find_made(code) else @unused_id(code)
}

pub fn Progress.unused_id(self, code: Code) -> MadeId {
  claim not @made.has(result) and result.first_code.value == code
  claim not @is_retired(result)

  var repeat = (@highest_removed else -1) + 1
  while @made.has(MadeId(code, repeat: repeat)) { repeat += 1 }
  MadeId(code, repeat: repeat)
}

pub type RenameRefusal = blank | too_long | duplicate | gone

// Returns the reason, if the log can't have that name.
pub fn Progress.rename(edit self, made: MadeId, typed: Str) -> RenameRefusal? {
  spec is_there = old @made.has(made)
  spec is_one_line = not typed.has('\n') and not typed.has('\r')
  claim (result == :gone) == not is_there
  claim (result == :blank) == (is_there and typed.is_blank())
  claim (result == :too_long)
    == (is_there and not typed.is_blank() and (typed.char_count() > 30 or not is_one_line))
  claim if result == :duplicate {
    any other, _ in @made {
      other != made and @code_of(other) == made.first_code.value.renamed(Name(typed))
    }
  }

  // A refusal or the same name changes nothing, and otherwise the name is just what was typed.
  spec name_before = (old self).code_of(made).contents()?.design.name
  claim if result is not none or name_before == typed { identical(self, old self) }
  claim if result is none and name_before is not none {
    @code_of(made).contents()?.design.name == typed
  }

  // No log is opened, added, lost or moved, and each keeps its network, best, points and stars.
  claim identical(self, Progress { ..old self, made: @made }) and @made.keys() == old @made.keys()
  claim every other: LogId {
    (now, before) = (@record(other), (old self).record(other))
    now == if other == :made(made) { Record { ..before, name: now.name } } else { before }
  }

  // One link never comes to stand for two logs.
  claim every other, _ in @made {
    if @code_of(other) == @code_of(made) { (old self).code_of(other) == (old self).code_of(made) }
  }

  if not @made.has(made) { return :gone }
  if typed.is_blank() { return :blank }
  name = FinishedName.of(typed) else return :too_long
  code = made.first_code.value.renamed(name)
  if code == @code_of(made) { return none }
  if @find_made(code) is not none { return :duplicate }
  @made[made] = Record { ..@record(:made(made)), name }
  none
}

pub fn Progress.remove(edit self, made: MadeId) {
  claim @record(:made(made)) == Record {}
  claim every other: MadeId { @made.has(other) == (other != made and old @made.has(other)) }
  claim every other: LogId {
    other == :made(made) or @record(other) == (old self).record(other)
  }

  claim @records == old @records
  claim @is_retired(made) and keeps_retired(old self, self)

  @made.retain((other, _) => other != made)
  @highest_removed = max(@highest_removed else 0, made.repeat)
  if @current_made == made { @current_made = none }
}

pub fn Progress.is_gone(self, id: LogId) -> Bool { id is :made(made) and not @made.has(made) }

// A dialog or another tab may still hold a removed log's id, so no other log is ever given it.
spec fn Progress.is_retired(self, made: MadeId) -> Bool {
  not @made.has(made) and @highest_removed is some(highest) and made.repeat <= highest
}

spec fn keeps_retired(before: Progress, after: Progress) -> Bool {
  every made: MadeId { not before.is_retired(made) or after.is_retired(made) }
}
