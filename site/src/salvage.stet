// Reads what it can of a damaged save. Each record, and each strand in it, is read by itself.
import json { Doc, Node }
import ./progress { Draft, Progress, Record, blank_draft }
import ./puzzles/puzzle { LogNumber, MadeId }
import ./rules/design { Design, FinishedName }
import ./rules/lattice { Strand }
import ./rules/score { Stars }

const strand_start = `{"low"`
const code_start = `{"code":`

pub fn salvage(save: Str) -> Progress {
  doc = parse(save) else (parse(without_garbled_records(save)) else return Progress {})
  current = doc.at("current").decode<LogNumber>() catch _ { 1 }
  current_made = doc.at("current_made").decode<MadeId?>() catch _ { none }
  highest_removed = doc.at("highest_removed").as_int()
  draft = salvage_draft(doc.at("draft"))
  var progress = Progress { current, current_made, highest_removed, draft }
  for entry in doc.at("made").as_list() else json.no_items {
    var id = entry.item(0).decode<MadeId>() catch _ { continue }
    record = salvage_record(entry.item(1))

    // Damage can give one id to two logs that came with the same code. Their names still differ.
    if progress.made.get(id) is some(twin) and twin.name != record.name {
      id = progress.unused_id(id.first_code.value)
    }

    progress.take_in(:made(id), record)
  }

  for entry in doc.at("records").as_list() else json.no_items {
    number = entry.item(0).decode<LogNumber>() catch _ { continue }
    progress.take_in(:numbered(number), salvage_record(entry.item(1)))
  }

  progress
}

fn salvage_draft(draft: Node) -> Draft {
  design = draft.at("design").decode<Design>() catch _ { return blank_draft }
  Draft { design, record: salvage_record(draft.at("record")) }
}

fn salvage_record(record: Node) -> Record {
  Record {
    name: record.at("name").decode<FinishedName?>() catch _ { none },
    strands: salvage_strands(record.at("strands")),
    points: record.at("points").as_int() else 0,
    stars: record.at("stars").decode<Stars>() catch _ { 0 },
    best: salvage_strands(record.at("best")),
  }
}

fn salvage_strands(list: Node) -> List<Strand> {
  var strands = List<Strand>()
  for item in list.as_list() else json.no_items {
    strands.push(item.decode<Strand>() catch _ { continue })
  }

  strands
}

// A name that's repeated, or nesting that's too deep, only spoils the part that it's in.
fn parse(text: Str) -> Doc? {
  json.parse_with(text, json.Options { allow_duplicates: true, keep_deeper_raw: true }) catch _ {
    none
  }
}

// One stray character stops the whole save from being JSON. So this finds the records by the
// names and brackets that the page writes round them. A save that's cut off has lost those, and
// stays as it is.
fn without_garbled_records(save: Str) -> Text {
  (before_records, some(tail)) = save.cut_text(`"records":[`) else return save
  records = numbered_entries(tail) else return save
  (before_made, made) = before_records.cut_text(`"made":`)
  (before_draft, draft) = before_made.cut_text(`"draft":`)
  (before_removed, highest_removed) = before_draft.cut_text(`"highest_removed":`)
  (head, current_made) = before_removed.cut_text(`"current_made":`)
  head
    + field("current_made", current_made)
    + field("highest_removed", highest_removed)
    + field("draft", draft)
    + list_field("made", made_entries(made else ""))
    + ","
    + list_field("records", records)
    + "\}"
}

// `value` has the comma that comes after it.
fn field(name: Str, value: Str?) -> Text {
  mended = without_garbled_strands(value?.strip_suffix(",") else return "")
  if parse(mended) is none { "" } else { "\"{name}\":{mended}," }
}

fn list_field(name: Str, entries: [Text]) -> Text {
  "\"{name}\":[{entries.filter(entry => parse(entry) is not none).join(",")}]"
}

// `tail` is all that comes after the list's first bracket.
fn numbered_entries(tail: Str) -> List<Text>? {
  if tail == "]\}" { return List<Text>() }
  records = try (try tail.strip_prefix("[")).strip_suffix("]]\}")
  records.split_text("],[").list().map(entry => "[{without_garbled_strands(entry)}]")
}

// A made log and its name outlast the rest of its record, since it may be the only copy.
fn made_entries(list: Str) -> List<Text> {
  var entries = List<Text>()
  for piece in list.split_text(code_start).list()[1..] {
    (id, rest) = piece.cut('}')
    (start, record) = ("[{code_start}{id}\}", rest else "")

    // A name comes before the strands, and may have brackets in it.
    named = record[..record.find_bytes(`"strands":`) else 0]
    mended = without_garbled_strands(record[named.size..])
    whole = "{start}{named}{mended.cut_text("]\}").0}]\}]"
    name_alone = "{start}{named.strip_suffix(",") else named}\}]"
    entries.push([whole, name_alone].first_where(entry => parse(entry) is not none) else "{start}]")
  }

  entries
}

fn without_garbled_strands(entry: Str) -> Text {
  pieces = entry.split_text(strand_start).list()
  var mended = Text(pieces[0])
  for piece in pieces[1..] {
    // The last strand of a list has more of the record after it.
    end = piece.find_bytes("\}]") else (piece.find_last('}') else return entry)
    strand = strand_start + piece[..end + 1]
    mended += if parse(strand) is none { "null" } else { strand }
    mended += piece[end + 1..]
  }

  mended
}
