import ./rules/lattice { strands_along }
import ./rules/samples { ramble }

const junk = [
  "null",
  "true",
  "-1.5",
  `"lots"`,
  "lots",
  "",
  `"`,
  "[",
  "]",
  "\{",
  "\}",
  "[[1]]",
  `{"a":1,"a":2}`,
  `"\ud800"`,
  "9".repeat(30),
  "[".repeat(200) + "]".repeat(200),
]

// Three logs, with the second one open.
fn sample(seed: u32) -> Progress {
  var progress = Progress { current: 2 }
  for number in 1..=3 {
    strands = strands_along(ramble(seed +% u32(number))[..3 + number])
    progress.records[number] = Record { strands, points: 100 + number, stars: number }
  }

  progress
}

test "a sound save is read whole" (progress: Progress) {
  expect salvage(json.encode(progress)) == progress
}

test "whatever is written over any stretch of a record, every other log is read whole" (
  seed: u32,
  from: u16,
  length: u8,
) {
  sound = sample(seed)
  number = 1 + seed % 3
  (save, record) = (json.encode(sound), json.encode(sound.record(number)))
  start = Int(from) % record.size
  end = min(start + length, record.size)
  for word in junk {
    kept = salvage(save.replace(record, record[..start] + word + record[end..]))
    expect kept.current == 2
    for other in 1..=3 {
      expect other == number or kept.record(other) == sound.record(other)
    }
  }
}

test "junk for either end of a strand costs only that strand" (seed: u32, place: u8) {
  sound = sample(seed)
  number = 1 + seed % 3
  var rest = sound.record(number).strands
  at = place % rest.size
  strand = rest.remove(at)
  var expected = copy sound
  expected.keep_strands(number, rest)
  record = json.encode(sound.record(number))
  written = json.encode(strand)
  if rest.has(strand) { return }
  for word in junk[..] + ["135", "-1"] {
    for end in [strand.low, strand.high] {
      damaged = record.replace(written, written.replace(":{end}", ":{word}"))
      expect salvage(json.encode(sound).replace(record, damaged)) == expected
    }
  }
}

test "a save that's cut off anywhere can't be read at all" {
  save = json.encode(sample(0))
  for end in 0..save.size { expect salvage(save[..end]) == Progress {} }
}

test "damage to which log is open costs no record" {
  sound = sample(0)
  save = json.encode(sound).replace(`"current":2`, `"current":` + each("-4", `"two"`))
  expect salvage(save) == Progress { ..sound, current: 1 }
}

test "a record whose number has become another log's costs that log nothing" {
  sound = sample(0)
  own = sound.record(2)
  kept = salvage(json.encode(sound).replace(each("[1,", "[3,"), "[2,")).record(2)
  expect kept.points >= own.points and kept.stars >= own.stars
  expect own.strands.all(strand => kept.strands.has(strand))
}
