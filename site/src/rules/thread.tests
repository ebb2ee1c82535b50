import ./level { Growth, Level }
import ./samples { drawn }

fn traced(network: Network, targets: List<Pore>) -> List<Pore> {
  var thread = Thread(targets[0])
  for target in targets { _ = thread.reach(target, network) }
  thread.pores
}

test "a quick hand leaves no gaps" {
  expect traced(Network(Level("")), [0, 3]) == [0, 1, 2, 3]
  expect traced(Network(Level("")), [0, 46]) == [0, 15, 31, 46]
}

test "going back winds the thread in" { expect traced(Network(Level("")), [0, 4, 1]) == [0, 1] }

test "a needless corner is cut, but not one at a mushroom or a junction" {
  expect traced(Network(Level(". .")), [0, 1, 15]) == [0, 15]
  expect traced(Network(Level(". M")), [0, 1, 15]) == [0, 1, 15]
  expect traced(drawn(Level(""), [[1, 2]]), [0, 1, 15]) == [0, 1, 15]
}

test "a thread stops at a knot" {
  var thread = Thread(0)
  expect thread.reach(3, Network(Level(". . O ."))) == :knot
  expect thread.pores == [0, 1]
}

test "a thread runs free along old strands, and stops when the growth runs out" {
  var thread = Thread(0)
  expect thread.reach(9, drawn(Level("", growth: 7), [[0, 1, 2]])) == :out_of_growth
  expect thread.pores == [0, 1, 2, 3]
}

test "all that a thread shows is grown when it's let go" (growth: Growth, targets: List<Pore>) {
  network = Network(Level("F ~ O #\n ~ M O #\n. . . O", growth: growth))
  var thread = Thread(0)
  for target in targets { _ = thread.reach(target, network) }
  grown = thread.added_to(network)
  expect thread.strands().all(strand => grown.strands.has(strand))
}
