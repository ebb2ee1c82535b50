// Reads what it can of a damaged save. Each record, and each strand in it, is read by itself.
import json { Node }
import ./garbled { parse_around_damage }
import ./progress { Draft, Progress, Record, blank_draft }
import ./puzzles/puzzle { LogId, LogNumber, MadeId }
import ./rules/design { Design, FinishedName }
import ./rules/lattice { Strand }
import ./rules/score { Stars }

// A new field of Progress needs a line here, and garbled.stet finds it by itself.
pub fn salvage(save: Str) -> Progress {
  doc = parse_around_damage(save) else return Progress {}
  current = doc.at("current").decode<LogNumber>() catch _ { 1 }
  current_made = doc.at("current_made").decode<MadeId?>() catch _ { none }
  highest_removed = doc.at("highest_removed").as_int()
  draft = salvage_draft(doc.at("draft"))
  var progress = Progress { current, current_made, highest_removed, draft }
  for entry in doc.at("made").as_list() else json.no_items {
    var id = entry.item(0).decode<MadeId>() catch _ { continue }
    record = salvage_record(entry.item(1))

    // Damage can give one id to two logs that came with the same code. Their names still differ.
    if progress.made.get(id) is some(twin) and twin.name != record.name {
      id = progress.unused_id(id.first_code.value)
    }

    take_in(edit progress, :made(id), record)
  }

  for entry in doc.at("records").as_list() else json.no_items {
    number = entry.item(0).decode<LogNumber>() catch _ { continue }
    take_in(edit progress, :numbered(number), salvage_record(entry.item(1)))
  }

  progress
}

fn salvage_draft(draft: Node) -> Draft {
  design = draft.at("design").decode<Design>() catch _ { return blank_draft }
  Draft { design, record: salvage_record(draft.at("record")) }
}

fn salvage_record(record: Node) -> Record {
  Record {
    name: record.at("name").decode<FinishedName?>() catch _ { none },
    strands: salvage_strands(record.at("strands")),
    points: record.at("points").as_int() else 0,
    stars: record.at("stars").decode<Stars>() catch _ { 0 },
    best: salvage_strands(record.at("best")),
  }
}

fn salvage_strands(list: Node) -> List<Strand> {
  var strands = List<Strand>()
  for item in list.as_list() else json.no_items {
    strands.push(item.decode<Strand>() catch _ { continue })
  }

  strands
}

// Damage can give two records one number, with no telling which is the log's own. So it gets both.
fn take_in(edit progress: Progress, id: LogId, record: Record) {
  spec before = (old progress).record(id)
  claim if not (old progress).has_record(id) { progress.record(id) == record }
  claim has_all_of(progress.record(id), record)
  claim if (old progress).has_record(id) { has_all_of(progress.record(id), before) }
  claim every other: LogId {
    other == id or progress.record(other) == (old progress).record(other)
  }

  if not progress.has_record(id) { return progress.set_record(id, record) }
  var twin = progress.record(id)
  twin.strands.extend(record.strands)
  if record.points > twin.points { twin.best = record.best }
  twin.points = max(twin.points, record.points)
  twin.stars = max(twin.stars, record.stars)
  progress.set_record(id, twin)
}

spec fn has_all_of(record: Record, other: Record) -> Bool {
  record.points >= other.points
    and record.stars >= other.stars
    and every strand in other.strands { record.strands.has(strand) }
}
