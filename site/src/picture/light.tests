import ../rules/samples { finds_food, tangle }

test "the light settles on the mushrooms that are fed, whatever it showed before" (
  before: u32,
  after: u32,
) {
  var light = Light()
  earlier = tangle(before)
  for _ in 0..30 { light.advance(earlier, [], 0.05) }
  network = tangle(after)
  bites = network.strands[..min(1, network.strands.size)]
  for _ in 0..30 { light.advance(network, bites, 0.05) }
  for mushroom in network.level.mushrooms {
    expect light.glow[mushroom] == if finds_food(network, bites, mushroom) { 1.0 } else { 0.0 }
  }
}
