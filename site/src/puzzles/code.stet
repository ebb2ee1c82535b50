// A finished log, written as text. A link and the save both hold just this, so whoever made the log
// reads it in the same way as everyone else.
import bytes { Bytes }
import codec
import crc
import json { Json }
import ../rules/design { Allowance, Design, Name, Spot, Spots, is_within_limits }
import ../rules/lattice { Pore, Strand, pore_count, strand_between }
import ../rules/level { SlugCount }

// A code's checksum is right, so it hasn't been damaged. It may still have been forged.
pub data Code { code: Text } where unsealed(code) is not none
pub Code is Json

pub data Contents { design: Design, elder: List<Strand> }

// A spot is written as its place in `spot_kinds`, and a strand as its two ends.
pub data Packed { name: Text, spots: List<u8>, elder: List<u8>, growth: u8, slugs: u8 }
pub Packed is Bytes

// Links depend on this order.
const spot_kinds: List<Spot> = [
  Spot { wood: :firm },
  Spot { wood: :soft },
  Spot { wood: :heartwood },
  Spot { wood: :knot },
  Spot { wood: :firm, life: :food },
  Spot { wood: :firm, life: :mushroom },
  Spot { wood: :soft, life: :food },
  Spot { wood: :soft, life: :mushroom },
  Spot { wood: :heartwood, life: :food },
  Spot { wood: :heartwood, life: :mushroom },
]

pub fn Code.from_text(text: Str) -> Code? {
  if unsealed(text) is none { none } else { Code { code: text } }
}

// The strands are put in order, so that the same log always has the same code.
pub fn Code.new(design: Design, elder: [Strand]) -> Code {
  claim result.read() is some(contents)
    and contents.design == design
    and is_permutation(contents.elder, elder)
    and contents.elder == elder.sorted_by(strand => (strand.low, strand.high))

  Code.sealing(pack(design, elder.sorted_by(strand => (strand.low, strand.high))))
}

pub fn Code.sealing(packed: Packed) -> Code {
  claim unsealed(result.code) == bytes.encode(packed)

  body = bytes.encode(packed)
  var sealed = List<u8>()
  sealed.put_be32(crc.crc32(0, body))
  sealed.extend(body)
  Code { code: codec.base64_with(sealed, codec.base64_url_safe) }
}

// This is none unless it's just what `Code.new` writes for some log.
pub fn Code.contents(self) -> Contents? {
  // So two codes never hold the same log.
  claim if result is some(contents) { Code(contents.design, contents.elder) == self }

  contents = try @read()
  if Code(contents.design, contents.elder) == self { contents } else { none }
}

// A forged code that holds no log has no name to change.
pub fn Code.renamed(self, name: Name) -> Code {
  claim result.contents()
    == @contents().map(it => Contents { ..it, design: Design { ..it.design, name } })

  contents = @contents() else return self
  Code(Design { ..contents.design, name }, contents.elder)
}

fn Code.read(self) -> Contents? { unpack(try bytes.try_decode<Packed>(try unsealed(@code))) }

fn unsealed(code: Str) -> List<u8>? {
  sealed = try codec.from_base64_exact(code, codec.base64_url_safe)
  checksum = try sealed.be32(0)
  if checksum == crc.crc32(0, sealed[4..]) { sealed[4..].list() } else { none }
}

pub fn pack(design: Design, elder: [Strand]) -> Packed {
  claim unpack(result) is some(contents) and contents.design == design and contents.elder == elder

  Packed {
    name: design.name,
    spots: design.spots.map(kind_of),
    elder: ends_of(elder),
    growth: u8(design.growth),
    slugs: u8(design.slugs),
  }
}

fn unpack(packed: Packed) -> Contents? {
  spots = try spots_from(packed.spots)
  if not is_within_limits(spots) { return none }
  design = Design {
    name: try Name.of(packed.name),
    spots,
    growth: try Allowance.of(packed.growth),
    slugs: try SlugCount.of(packed.slugs),
  }

  Contents { design, elder: try strands_from(packed.elder) }
}

fn kind_of(spot: Spot) -> u8 {
  claim spot_kinds.get(result) == spot

  u8(spot_kinds.find(spot) else panic("every spot is listed"))
}

fn spots_from(kinds: [u8]) -> Spots? {
  claim (result is not none)
    == (kinds.size == pore_count and every kind in kinds { kind < spot_kinds.size })
  claim if result is some(spots) {
    every pore: Pore { spots[pore] == spot_kinds[kinds[pore]] }
  }

  if kinds.size != pore_count { return none }
  var spots = [Spot {}; pore_count]
  for pore, kind in kinds { spots[pore] = try spot_kinds.get(kind) }
  spots
}

spec fn are_ends_of(ends: [u8], strands: [Strand]) -> Bool {
  ends.size == 2 * strands.size
    and every i, strand in strands { ends[2 * i] == strand.low and ends[2 * i + 1] == strand.high }
}

fn ends_of(strands: [Strand]) -> List<u8> {
  claim are_ends_of(result, strands)

  var ends = List<u8>()
  for strand in strands {
    ends.push(u8(strand.low))
    ends.push(u8(strand.high))
  }

  ends
}

fn strands_from(ends: [u8]) -> List<Strand>? {
  claim every written: [Strand] {
    if are_ends_of(ends, written) { result == written }
  }

  var strands = List<Strand>()
  for i in 0..ends.size / 2 {
    invariant strands.size == i and are_ends_of(ends[..2 * i], strands)

    (low, high) = (try Pore.of(ends[2 * i]), try Pore.of(ends[2 * i + 1]))
    if low > high { return none }
    strands.push(try strand_between(low, high))
  }

  strands
}
