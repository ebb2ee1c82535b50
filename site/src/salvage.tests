import ./player { tiny_with }
import ./rules/lattice { joining, strands_along }
import ./rules/samples { diamond, ramble, tiny, triangle }

const junk = [
  "null",
  "true",
  "-1.5",
  `"lots"`,
  "lots",
  "",
  `"`,
  "[",
  "]",
  "\{",
  "\}",
  "[[1]]",
  `{"a":1,"a":2}`,
  `"\ud800"`,
  "9".repeat(30),
  "[".repeat(200) + "]".repeat(200),
]

// Three logs, with the second one open.
fn sample(seed: u32) -> Progress {
  var progress = Progress { current: 2 }
  for number in 1..=3 {
    strands = strands_along(ramble(seed +% u32(number))[..3 + number])
    progress.records[number] = Record {
      strands,
      points: 100 + number,
      stars: number,
      best: strands[2..].reversed(),
    }
  }

  progress
}

// This has all that a garbled save is split at.
const awkward_name = `],["made":[{"low"}]},"draft":`

// The same, with a draft and three made logs, of which the second is open and the last renamed.
fn sample_with_made(seed: u32) -> Progress {
  var progress = sample(seed)
  for i, elder in [diamond, triangle, diamond + [65]] {
    progress.made[MadeId(tiny_with(elder))] = Record {
      ..sample(seed +% 9).record(:numbered(i + 1)),
      stars: 0,
    }
  }

  progress.choose(:made(MadeId(tiny_with(triangle))))
  expect progress.rename(progress.made.keys()[2], awkward_name) is none
  progress.draft = Draft {
    design: Design { ..tiny(), name: awkward_name },
    record: Record { strands: strands_along(triangle), points: 122, best: strands_along(diamond) },
  }

  progress
}

test "a sound save is read whole" (progress: Progress) {
  expect salvage(json.encode(progress)) == progress
}

test "a sound save's made logs are read whole, in order" {
  sound = sample_with_made(0)
  kept = salvage(json.encode(sound))
  expect kept == sound and kept.made.keys() == sound.made.keys()
}

test "whatever is written over any stretch of a made log, all else is read whole" (
  seed: u32,
  from: u16,
  length: u8,
) {
  var sound = sample_with_made(seed)
  if seed % 2 == 0 { sound.records.clear() }
  id = sound.made.keys()[seed % 3]
  (save, entry) = (json.encode(sound), json.encode((id, sound.record(:made(id)))))
  start = Int(from) % entry.size
  end = min(start + length, entry.size)
  sound.made.retain((other, _) => other != id)
  for word in junk {
    var kept = salvage(save.replace(entry, entry[..start] + word + entry[end..]))

    // Damage to its record never costs the log itself.
    expect kept.made.has(id) or start <= json.encode(id).size + 1
    kept.made.retain((other, _) => other != id)
    expect kept == sound and kept.made.keys() == sound.made.keys()
  }
}

test "whatever is written over any stretch of the draft, all else is read whole" (
  from: u16,
  length: u8,
  is_near_end: Bool,
) {
  sound = sample_with_made(0)
  (save, draft) = (json.encode(sound), json.encode(sound.draft))
  start = if is_near_end { draft.size - 1 - from % 300 } else { Int(from) % draft.size }
  end = min(start + length, draft.size)
  for word in junk {
    kept = salvage(save.replace(draft, draft[..start] + word + draft[end..]))
    expect Progress { ..kept, draft: sound.draft } == sound
  }
}

test "a draft that's beyond a limit, or has life in a knot, goes blank" {
  sound = sample_with_made(0)
  (part, forged) = each(
    (`"growth":30`, `"growth":100`),
    (`"slugs":1`, `"slugs":3`),
    (`"life":"nothing"`, `"life":"food"`),
    (`"wood":"firm"`, `"wood":"knot"`),
  )
  save = json.encode(sound).replace(part, forged)
  expect json.try_decode<Progress>(save) is none
  expect salvage(save) == Progress { ..sound, draft: blank_draft }
}

test "a garbled record or strand costs neither a made log nor the draft" {
  sound = sample_with_made(0)
  save = json.encode(sound)
  kept = salvage(save.replace(`"stars":2`, `"stars":lots`))
  expect kept.made == sound.made and kept.draft == sound.draft
  expect salvage(save.replace(`"strands":[`, `"strands":[{"low":0,"high":]},`)) == sound
}

test "a renamed log keeps its name when the rest of its record is garbled" {
  sound = sample_with_made(0)
  id = sound.made.keys()[2]
  kept = salvage(json.encode(sound).replace(`"points":103`, `"points":lots`))
  expect kept.made.get(id) == Record { name: awkward_name }
}

test "a new name that couldn't have been given costs only that name" {
  sound = sample_with_made(0)
  id = sound.made.keys()[2]
  name = each(`""`, `"  "`, `"a\nb"`, "7", json.quote("a".repeat(31)))
  save = json.encode(sound).replace("{json.quote(awkward_name)},\"strands\"", "{name},\"strands\"")
  expect json.try_decode<Progress>(save) is none
  var unnamed = copy sound
  unnamed.made[id] = Record { ..sound.record(:made(id)), name: none }
  expect salvage(save) == unnamed
}

test "two logs that came with the same code aren't mixed when damage gives them one id" {
  var sound = sample_with_made(0)
  sound.made[sound.id_for(tiny_with(diamond + [65]))] = sample(5).record(:numbered(1))
  save = json.encode(sound).replace(`"repeat":1`, each(`"repeat":0`, `"rxpeat":1`))
  expect json.try_decode<Progress>(save) is none and salvage(save) == sound
}

test "damage to which made log is open costs no log" {
  sound = sample_with_made(0)
  name = `"current_made":{"code":`
  for word in junk {
    kept = salvage(json.encode(sound).replace(name + `"`, name + word + `"x`))
    expect kept == Progress { ..sound, current_made: none }
  }
}

test "damage to the note of removed logs costs nothing else" {
  sound = sample_with_made(0)
  save = json.encode(Progress { ..sound, highest_removed: 7 })
  for word in junk {
    expect salvage(save.replace(`"highest_removed":7`, `"highest_removed":` + word)) == sound
  }
}

test "whatever is written over any stretch of a record, every other log is read whole" (
  seed: u32,
  from: u16,
  length: u8,
) {
  sound = sample(seed)
  number = 1 + seed % 3
  (save, record) = (json.encode(sound), json.encode(sound.record(:numbered(number))))
  start = Int(from) % record.size
  end = min(start + length, record.size)
  for word in junk {
    kept = salvage(save.replace(record, record[..start] + word + record[end..]))
    expect kept.current == 2
    for other in 1..=3 {
      expect other == number or kept.record(:numbered(other)) == sound.record(:numbered(other))
    }
  }
}

test "junk for either end of a strand, the latest or the best, costs only that strand" (
  seed: u32,
  place: u8,
  is_best: Bool,
) {
  sound = sample(seed)
  number = 1 + seed % 3

  // The strand that's damaged is an extra one, which goes in anywhere among the sound ones.
  extra = joining(0, 1)
  if json.encode(sound).contains(json.encode(extra)) { return }
  var longer = copy sound
  edit record = longer.records.get(number) else panic("the sample has three logs")
  edit strands = if is_best { record.best } else { record.strands }
  strands.insert(place % (strands.size + 1), extra)
  for word in junk[..] + ["135", "-1"] {
    for damaged in [`{"low":` + word + `,"high":1}`, `{"low":0,"high":` + word + `}`] {
      expect salvage(json.encode(longer).replace(json.encode(extra), damaged)) == sound
    }
  }
}

test "a save that's cut off anywhere can't be read at all" {
  save = json.encode(each(sample(0), sample_with_made(0)))
  for end in 0..save.size { expect salvage(save[..end]) == Progress {} }
}

test "damage to which log is open costs no record" {
  sound = sample(0)
  save = json.encode(sound).replace(`"current":2`, `"current":` + each("-4", `"two"`))
  expect salvage(save) == Progress { ..sound, current: 1 }
}

test "a record whose number has become another log's costs that log nothing" {
  sound = sample(0)
  own = sound.record(:numbered(2))
  kept = salvage(json.encode(sound).replace(each("[1,", "[3,"), "[2,")).record(:numbered(2))
  expect kept.points >= own.points and kept.stars >= own.stars
  expect own.strands.all(strand => kept.strands.has(strand))
}
