// A finished log, written as text. A link and the save both hold just this, so whoever made the log
// reads it in the same way as everyone else.
import bytes { Bytes }
import codec
import crc
import json { Json }
import ../rules/design { Allowance, Design, Name, Spot, is_within_limits }
import ../rules/lattice { Pore, Strand, pore_count, strand_between }
import ../rules/level { SlugCount }

// A code's checksum is right, so it hasn't been damaged. It may still have been forged.
pub data Code { code: Text } where unsealed(code) is not none
pub Code is Json

pub data Contents { design: Design, elder: List<Strand> }

// A spot is written as its place in `spot_kinds`, and a strand as its two ends.
pub data Packed { name: Text, spots: List<u8>, elder: List<u8>, growth: u8, slugs: u8 }
pub Packed is Bytes

// Links depend on this order.
const spot_kinds: List<Spot> = [
  Spot { wood: :firm },
  Spot { wood: :soft },
  Spot { wood: :heartwood },
  Spot { wood: :knot },
  Spot { wood: :firm, life: :food },
  Spot { wood: :firm, life: :mushroom },
  Spot { wood: :soft, life: :food },
  Spot { wood: :soft, life: :mushroom },
  Spot { wood: :heartwood, life: :food },
  Spot { wood: :heartwood, life: :mushroom },
]

pub fn Code.from_text(text: Str) -> Code? {
  if unsealed(text) is none { none } else { Code { code: text } }
}

// The strands are put in order, so that the same log always has the same code.
pub fn Code.new(design: Design, elder: [Strand]) -> Code {
  Code.sealing(pack(design, elder.sorted_by(strand => (strand.low, strand.high))))
}

pub fn Code.sealing(packed: Packed) -> Code {
  body = bytes.encode(packed)
  var sealed = List<u8>()
  sealed.put_be32(crc.crc32(0, body))
  sealed.extend(body)
  Code { code: codec.base64_with(sealed, codec.base64_url_safe) }
}

// This is none unless it's just what `Code.new` writes for some log.
pub fn Code.contents(self) -> Contents? {
  contents = try unpack(try bytes.try_decode<Packed>(try unsealed(@code)))
  if Code(contents.design, contents.elder) == self { contents } else { none }
}

fn unsealed(code: Str) -> List<u8>? {
  sealed = try codec.from_base64_exact(code, codec.base64_url_safe)
  checksum = try sealed.be32(0)
  if checksum == crc.crc32(0, sealed[4..]) { sealed[4..].list() } else { none }
}

pub fn pack(design: Design, elder: [Strand]) -> Packed {
  Packed {
    name: design.name,
    spots: design.spots.map(spot => u8(spot_kinds.find(spot) else panic("every spot is listed"))),
    elder: elder.flat_map(strand => [u8(strand.low), u8(strand.high)].list()),
    growth: u8(design.growth),
    slugs: u8(design.slugs),
  }
}

fn unpack(packed: Packed) -> Contents? {
  if packed.spots.size != pore_count { return none }
  var spots = [Spot {}; pore_count]
  for pore, kind in packed.spots { spots[pore] = try spot_kinds.get(kind) }
  if not is_within_limits(spots) { return none }

  var elder = List<Strand>()
  for i in 0..packed.elder.size / 2 {
    (low, high) = (try Pore.of(packed.elder[2 * i]), try Pore.of(packed.elder[2 * i + 1]))
    elder.push(try strand_between(low, high))
  }

  design = Design {
    name: try Name.of(packed.name),
    spots,
    growth: try Allowance.of(packed.growth),
    slugs: try SlugCount.of(packed.slugs),
  }

  Contents { design, elder }
}
