import ./level { Growth, Level }
import ./samples { drawn, ramble }

// The pointer only brushes each target, unless it's one of those that are `meant`.
fn traced(network: Network, targets: List<Pore>, meant: [Pore] = []) -> List<Pore> {
  var thread = Thread(targets[0])
  for target in targets {
    _ = thread.reach(target, network, passed: meant.filter(pore => pore == target))
  }

  thread.pores
}

test "a quick hand leaves no gaps" {
  expect traced(Network(Level("")), [0, 3]) == [0, 1, 2, 3]
  expect traced(Network(Level("")), [0, 46]) == [0, 15, 31, 46]
}

test "going back winds the thread in" { expect traced(Network(Level("")), [0, 4, 1]) == [0, 1] }

test "a needless corner is cut, but not one at a mushroom or a junction" {
  expect traced(Network(Level(". .")), [0, 1, 15]) == [0, 15]
  expect traced(Network(Level(". M")), [0, 1, 15]) == [0, 1, 15]
  expect traced(drawn(Level(""), [[1, 2]]), [0, 1, 15]) == [0, 1, 15]
}

test "a loop keeps the corners that were meant, and cuts one that was brushed" {
  expect traced(Network(Level("")), [36, 21, 22, 37, 36], meant: [21, 37]) == [36, 21, 37, 36]
}

test "a pore that was wound in is no longer meant" {
  network = Network(Level(""))
  var thread = Thread(35)
  _ = thread.reach(20, network, passed: [35, 20])
  _ = thread.reach(35, network, passed: [35, 20])
  _ = thread.reach(20, network)
  _ = thread.reach(36, network)
  expect thread.pores == [35, 36]
}

test "a hand that wobbles on its way back still winds the thread in" {
  expect traced(Network(Level("")), [0, 3, 17, 2, 16, 1], meant: [0, 1, 2, 3]) == [0, 1]
}

test "a wobble on the way back winds in food, a mushroom, a junction or a brushed pore too" {
  level = Level(each(". . F", ". . M", ". . ."))
  network = if each(false, true) { drawn(level, [[2, 3]]) } else { Network(level) }
  expect traced(network, [0, 2, 16, 1]) == [0, 1]
  expect traced(network, [0, 2, 16, 1], meant: [0, 1, 2]) == [0, 1]
}

test "any traced thread keeps its pores, and winds in as far as it's retraced" (seed: u32) {
  pores = ramble(seed)
  for last in 0..pores.size {
    there_and_back = pores + pores[last..].reversed()
    expect traced(Network(Level("")), there_and_back, meant: pores) == pores[..last + 1]
  }
}

test "a thread stops at a knot" {
  var thread = Thread(0)
  expect thread.reach(3, Network(Level(". . O ."))) == :knot
  expect thread.pores == [0, 1]
}

test "a thread follows the pointer round a knot, and only keeps the reason if the knot was meant" {
  is_meant = each(false, true)
  network = Network(Level(". . O ."))
  var thread = Thread(0)
  _ = thread.reach(2, network, passed: if is_meant { [0, 1, 2] } else { [0, 1] })
  expect thread.reach(16, network, passed: [16]) == if is_meant { :knot } else { none }
  expect thread.pores == [0, 1, 16]
}

test "going back from a stop drops its reason, and winds the thread in" {
  last: Pore = each(0, 1, 2)
  network = Network(Level("", growth: 4))
  var thread = Thread(0)
  expect thread.reach(5, network, passed: [0, 1, 2, 3, 4, 5]) == :out_of_growth
  expect thread.reach(last, network) is none
  expect thread.tip() == last and thread.pores.size == last + 1
}

test "winding back forgets a stop beyond the new tip, and one at it that was passed over" {
  network = Network(Level(". . O ."))
  var thread = Thread(0)
  _ = thread.reach(2, network, passed: [0, 1, 2])
  _ = thread.reach(16, network, passed: [16])
  length = each(1, 2)
  thread.wind_back_to(length, [16])
  expect thread.stops.size == length - 1 and not thread.is_meant(16)
  thread.wind_back_to(length, [2])
  expect thread.stops.is_empty()
}

test "a thread runs free along old strands, and stops when the growth runs out" {
  var thread = Thread(0)
  expect thread.reach(9, drawn(Level("", growth: 7), [[0, 1, 2]])) == :out_of_growth
  expect thread.pores == [0, 1, 2, 3]
}

test "any traced thread grows up to what stops it, and still says so at the end" (
  seed: u32,
  growth: Growth,
) {
  network = Network(Level(". ~ ~ . . . . O . ~ ~ # . . .\n".repeat(9), growth: growth))
  pores = ramble(seed)
  var thread = Thread(pores[0]), model = copy network, allowed: List<Pore> = [pores[0]]
  var is_stopped = false
  for i in 1..pores.size {
    // The rule is about threads that aren't gone back along.
    for earlier in 1..i {
      if (pores[earlier], pores[earlier - 1]) == (pores[i - 1], pores[i]) { return }
    }

    is_stopped = is_stopped or model.grow(joining(pores[i - 1], pores[i])) is not none
    if not is_stopped { allowed.push(pores[i]) }
    refusal = thread.reach(pores[i], network, passed: pores[i - 1..i + 1])
    expect thread.pores.starts_with(allowed)
    expect (refusal is not none) == is_stopped
  }
}

test "all that a thread shows is grown when it's let go" (
  growth: Growth,
  targets: List<(Pore, Bool)>,
) {
  network = Network(Level("F ~ O #\n ~ M O #\n. . . O", growth: growth))
  var thread = Thread(0)
  for (target, is_meant) in targets {
    _ = thread.reach(target, network, passed: if is_meant { [target] } else { [] })
  }

  grown = thread.added_to(network)
  expect thread.strands().all(strand => grown.strands.has(strand))
}
