// One stray character stops a whole save from being JSON. This finds the save's parts by the names
// and brackets that the page writes round them, and leaves out those that can't be read. The page
// writes a save like this, but with no spaces or line breaks:
//
//     {"current":1, "current_made":ID, "highest_removed":0, "draft":{…},
//      "made":[[ID,RECORD], …], "records":[[1,RECORD], …]}
//
//     ID      {"code":"…", "repeat":0}
//     RECORD  {"name":"Acorn", "strands":[STRAND, …], "points":124, "stars":3, "best":[STRAND, …]}
//     STRAND  {"low":0, "high":1}
//
// A field that's none is left out. The expects show what each step does to such a text.
import format
import json { Doc }
import ./progress { Progress }

const strand_start = `{"low"`
const id_start = `{"code":`

// The fields of Progress between its first and its records, in the order that they're written.
const middle_fields = find_middle_fields()

fn find_middle_fields() -> List<Text> {
  names = format.names_of<Progress, json.Format>() catch _ { panic("Progress is a JSON object") }
  if names.last() != "records" {
    panic("`records` has to be last, to show if a save is cut off")
  }

  names[1..names.size - 1].map(name => Text(name))
}

// This is none if the save is cut off, or garbled before its second field.
pub fn parse_around_damage(save: Str) -> Doc? { parse(save) else parse(try mended_save(save)) }

// A name that's repeated, or nesting that's too deep, only spoils the part that it's in.
fn parse(text: Str) -> Doc? {
  json.parse_with(text, json.Options { allow_duplicates: true, keep_deeper_raw: true }) catch _ {
    none
  }
}

fn is_json(text: Str) -> Bool { parse(text) is not none }

fn mended_save(save: Str) -> Text? {
  (before_records, records) = save.cut_text(`"records":[`)
  var head = before_records
  var fields = list_field("records", try numbered_entries(try records))

  // Each field is cut from the end of what's left, so its value runs up to the next one's name.
  for name in reverse middle_fields {
    (before, value) = head.cut_text("\"{name}\":")
    head = before
    if mended_field(name, value else continue) is some(field) { fields = "{field},{fields}" }
  }

  "{head}{fields}\}"
}

expect mended_save(`{"current":2,"highest_removed":lots,"draft":{},"records":[[1,lots],[2,{}]]}`)
  == `{"current":2,"draft":{},"records":[[2,{}]]}`

expect mended_save(`{"current":2,"records":[[1,{}],[2,`) is none

// `value` has the comma that comes after it.
fn mended_field(name: Str, value: Str) -> Text? {
  if name == "made" { return list_field(name, made_entries(value)) }
  mended = without_garbled_strands(try value.strip_suffix(","))
  if is_json(mended) { "\"{name}\":{mended}" } else { none }
}

expect mended_field("highest_removed", "7,") == `"highest_removed":7`
expect mended_field("highest_removed", "lots,") is none

fn list_field(name: Str, entries: [Text]) -> Text {
  "\"{name}\":[{entries.filter(entry => is_json(entry)).join(",")}]"
}

expect list_field("records", ["[1,lots]", "[2,7]", "[3,8]"]) == `"records":[[2,7],[3,8]]`

// `tail` is all of the save after the records' first bracket. This is none if it's cut off.
fn numbered_entries(tail: Str) -> List<Text>? {
  if tail == `]}` { return List<Text>() }
  entries = try (try tail.strip_prefix("[")).strip_suffix(`]]}`)
  entries.split_text("],[").list().map(entry => "[{without_garbled_strands(entry)}]")
}

expect numbered_entries(`[1,lots],[2,{}]]}`) == [`[1,lots]`, `[2,{}]`]

// These are found by their ids, since a name may hold the brackets that come between entries.
fn made_entries(list: Str) -> List<Text> {
  list.split_text(id_start).list()[1..].map(piece => made_entry(id_start + piece))
}

expect made_entries(`[[{"code":"A"},lots],[{"code":"B"},{"best":[]}]],`)
  == [`[{"code":"A"}]`, `[{"code":"B"},{"best":[]}]`]

// `text` runs from a made log's id up to the next one. The log and its name outlast the rest of its
// record, since it may be the only copy.
fn made_entry(text: Str) -> Text {
  (unclosed_id, after_id) = text.cut('}')
  (id, record) = (unclosed_id + `}`, after_id else "")

  // The name is kept out of the searches for brackets.
  opening = record[..record.find_bytes(`"strands":`) else 0]
  rest = without_garbled_strands(record[opening.size..])

  // A record ends where its last list does.
  whole = opening + rest.cut_text(`]}`).0 + `]}`
  name_alone = (opening.strip_suffix(",") else opening) + `}`
  "[{id}{[whole, name_alone].first_where(kept => is_json("[{id}{kept}]")) else ""}]"
}

expect made_entry(`{"code":"A"},{"name":"]}","strands":[],"points":124,"best":[]}],[`)
  == `[{"code":"A"},{"name":"]}","strands":[],"points":124,"best":[]}]`

expect made_entry(`{"code":"A"},{"name":"Oak","strands":[],"points":lots,"best":[]}],[`)
  == `[{"code":"A"},{"name":"Oak"}]`

expect made_entry(`{"code":"A"},{"name":Oak,"strands":[],"points":124,"best":[]}],[`)
  == `[{"code":"A"}]`

// Puts null in place of each strand that isn't JSON, so that the list round it can still be read.
fn without_garbled_strands(text: Str) -> Text {
  pieces = text.split_text(strand_start).list()
  var mended = Text(pieces[0])
  for piece in pieces[1..] {
    // A piece runs up to the next strand. If its own is the last of a list, more comes between.
    end = piece.find_bytes(`}]`) else (piece.find_last('}') else return text)
    strand = strand_start + piece[..end + 1]
    mended += if is_json(strand) { strand } else { "null" }
    mended += piece[end + 1..]
  }

  mended
}

expect without_garbled_strands(`{"strands":[{"low":0,"high":},{"low":1,"high":2}],"points":9}`)
  == `{"strands":[null,{"low":1,"high":2}],"points":9}`
