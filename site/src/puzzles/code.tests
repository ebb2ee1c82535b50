import ../rules/design { Brush, blank }
import ../rules/lattice { strands_along }
import ../rules/samples { crowded, diamond, mesh, ramble, tiny, triangle }

const signs = "ABCDEFGHIJKLMNOPQRSTUVWXYZabcdefghijklmnopqrstuvwxyz0123456789-_=+/#%. é"

test "any design and strands come back from their code" (
  strokes: List<(Brush, List<Pore>)>,
  name: Name,
  growth: Allowance,
  slugs: SlugCount,
  seed: u32,
) {
  var design = Design { ..blank, name, growth, slugs }
  for (brush, pores) in strokes { _ = design.apply(:stroke(brush, pores)) }
  strands = strands_along(ramble(seed))
  contents = Code(design, strands).contents() else panic("it can't be read")
  expect contents.design == design and contents.elder.size == strands.size
  expect Set.of(contents.elder) == Set.of(strands)
}

test "a log's code depends on its name and its strands, but not on their order" {
  code = Code(tiny(), strands_along(diamond))
  expect Code(tiny(), strands_along(diamond.reversed())) == code
  expect Code(tiny(), strands_along(triangle)) != code
  expect Code(Design { ..tiny(), name: "Tiny " }, strands_along(diamond)) != code
}

test "a code that's cut short anywhere, or has any one character changed, isn't one" {
  set_time_limit(120s)
  text =
    Code(Design { ..tiny(), name: each("Tiny", "Tiny!", "Tiny!!") }, strands_along(diamond)).code
  expect Code.from_text(text) is not none
  for at in 0..text.size {
    expect Code.from_text(text[..at]) is none
    for sign in signs.chars {
      changed = "{text[..at]}{sign}{text[at + 1..]}"
      expect changed == text or Code.from_text(changed) is none
    }
  }
}

// A chat would take a dash at the end of a link for punctuation.
test "the largest log's code leaves room in 1,000 characters, and ends in a letter or a digit" {
  expect mesh().size == 99
  design = Design { ..crowded(), name: "🍄".repeat(each(28..=30)), slugs: each(1, 2) }
  text = Code(design, mesh()).code
  expect text.size < 1000 and not text.ends_with("-") and not text.ends_with("_")
}

test "a forged code holds nothing if it's beyond a limit, or is another way to write a log" {
  sound = pack(tiny(), strands_along([49, 64, 65]))
  expect Code.sealing(sound).contents() is not none
  forged = [
    Packed { ..sound, growth: 100 },
    Packed { ..sound, growth: 0 },
    Packed { ..sound, slugs: 3 },
    Packed { ..sound, slugs: 0 },
    Packed { ..sound, name: "a".repeat(31) },
    Packed { ..sound, name: "two\nlines" },
    Packed { ..sound, spots: sound.spots[1..].list() },
    Packed { ..sound, spots: List.filled(4, u8(4)) + sound.spots[4..] },
    Packed { ..sound, spots: List.filled(12, u8(5)) + sound.spots[12..] },
    Packed { ..sound, spots: List.filled(1, u8(10)) + sound.spots[1..] },
    Packed { ..sound, elder: [0, 5] },
    Packed { ..sound, elder: [134, 135] },
    Packed { ..sound, elder: [49, 64, 64] },
    Packed { ..sound, elder: [64, 49, 64, 65] },
    Packed { ..sound, elder: [64, 65, 49, 64] },
  ]

  for packed in forged { expect Code.sealing(packed).contents() is none }
}

// This changes if anything does that the links which have been sent depend on.
test "a log is still written as it was in the first links" {
  var design = crowded()
  for i, wood in [Brush.firm, Brush.heartwood] {
    _ = design.apply(:stroke(wood, [Pore(14 * i), Pore(1 + i), Pore(50 + i)]))
  }

  _ = design.apply(:stroke(:knot, [60]))
  expect crc.crc32(0, Code(design, mesh()).code) == 3820637390
}
