import ./rules/lattice { joining, strands_along }
import ./rules/samples { ramble }

const junk = [
  "null",
  "true",
  "-1.5",
  `"lots"`,
  "lots",
  "",
  `"`,
  "[",
  "]",
  "\{",
  "\}",
  "[[1]]",
  `{"a":1,"a":2}`,
  `"\ud800"`,
  "9".repeat(30),
  "[".repeat(200) + "]".repeat(200),
]

// Three logs, with the second one open.
fn sample(seed: u32) -> Progress {
  var progress = Progress { current: 2 }
  for number in 1..=3 {
    strands = strands_along(ramble(seed +% u32(number))[..3 + number])
    progress.records[number] = Record {
      strands,
      points: 100 + number,
      stars: number,
      best: strands[2..].reversed(),
    }
  }

  progress
}

test "a sound save is read whole" (progress: Progress) {
  expect salvage(json.encode(progress)) == progress
}

test "whatever is written over any stretch of a record, every other log is read whole" (
  seed: u32,
  from: u16,
  length: u8,
) {
  sound = sample(seed)
  number = 1 + seed % 3
  (save, record) = (json.encode(sound), json.encode(sound.record(:numbered(number))))
  start = Int(from) % record.size
  end = min(start + length, record.size)
  for word in junk {
    kept = salvage(save.replace(record, record[..start] + word + record[end..]))
    expect kept.current == 2
    for other in 1..=3 {
      expect other == number or kept.record(:numbered(other)) == sound.record(:numbered(other))
    }
  }
}

test "junk for either end of a strand, the latest or the best, costs only that strand" (
  seed: u32,
  place: u8,
  is_best: Bool,
) {
  sound = sample(seed)
  number = 1 + seed % 3

  // The strand that's damaged is an extra one, which goes in anywhere among the sound ones.
  extra = joining(0, 1)
  if json.encode(sound).contains(json.encode(extra)) { return }
  var longer = copy sound
  edit record = longer.records.get(number) else panic("the sample has three logs")
  edit strands = if is_best { record.best } else { record.strands }
  strands.insert(place % (strands.size + 1), extra)
  for word in junk[..] + ["135", "-1"] {
    for damaged in [`{"low":` + word + `,"high":1}`, `{"low":0,"high":` + word + `}`] {
      expect salvage(json.encode(longer).replace(json.encode(extra), damaged)) == sound
    }
  }
}

test "a save that's cut off anywhere can't be read at all" {
  save = json.encode(sample(0))
  for end in 0..save.size { expect salvage(save[..end]) == Progress {} }
}

test "damage to which log is open costs no record" {
  sound = sample(0)
  save = json.encode(sound).replace(`"current":2`, `"current":` + each("-4", `"two"`))
  expect salvage(save) == Progress { ..sound, current: 1 }
}

test "a record whose number has become another log's costs that log nothing" {
  sound = sample(0)
  own = sound.record(:numbered(2))
  kept = salvage(json.encode(sound).replace(each("[1,", "[3,"), "[2,")).record(:numbered(2))
  expect kept.points >= own.points and kept.stars >= own.stars
  expect own.strands.all(strand => kept.strands.has(strand))
}
