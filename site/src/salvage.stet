// Reads what it can of a damaged save. Each record, and each strand in it, is read by itself.
import json { Doc, Node }
import ./progress { Progress, Record }
import ./puzzles/puzzle { LogNumber }
import ./rules/lattice { Strand }
import ./rules/score { Stars }

const strand_start = `{"low"`

pub fn salvage(save: Str) -> Progress {
  doc = parse(save) else (parse(without_garbled_records(save)) else return Progress {})
  current = doc.at("current").decode<LogNumber>() catch _ { 1 }
  var progress = Progress { current }
  for entry in doc.at("records").as_list() else json.no_items {
    number = entry.item(0).decode<LogNumber>() catch _ { continue }
    progress.take_in(:numbered(number), salvage_record(entry.item(1)))
  }

  progress
}

fn salvage_record(record: Node) -> Record {
  Record {
    strands: salvage_strands(record.at("strands")),
    points: record.at("points").as_int() else 0,
    stars: record.at("stars").decode<Stars>() catch _ { 0 },
    best: salvage_strands(record.at("best")),
  }
}

fn salvage_strands(list: Node) -> List<Strand> {
  var strands = List<Strand>()
  for item in list.as_list() else json.no_items {
    strands.push(item.decode<Strand>() catch _ { continue })
  }

  strands
}

// A name that's repeated, or nesting that's too deep, only spoils the part that it's in.
fn parse(text: Str) -> Doc? {
  json.parse_with(text, json.Options { allow_duplicates: true, keep_deeper_raw: true }) catch _ {
    none
  }
}

// One stray character stops the whole save from being JSON. So this finds the records by the
// brackets that the page writes round them. A save that's cut off has lost those, and stays as it
// is.
fn without_garbled_records(save: Str) -> Text {
  (head, some(rest)) = save.cut_text(`"records":[[`) else return save
  records = rest.strip_suffix("]]\}") else return save
  entries = records.split_text("],[").list().map(entry => "[{without_garbled_strands(entry)}]")
  head + `"records":[` + entries.filter(entry => parse(entry) is not none).join(",") + "]\}"
}

fn without_garbled_strands(entry: Str) -> Text {
  pieces = entry.split_text(strand_start).list()
  var mended = Text(pieces[0])
  for piece in pieces[1..] {
    // The last strand of a list has more of the record after it.
    end = piece.find_bytes("\}]") else (piece.find_last('}') else return entry)
    strand = strand_start + piece[..end + 1]
    mended += if parse(strand) is none { "null" } else { strand }
    mended += piece[end + 1..]
  }

  mended
}
