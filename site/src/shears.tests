import ./puzzles/routes { all_strands }

test "shears that go along any strand, or touch its middle, cut it and no other" {
  layout = each(Layout.all)
  for strand in all_strands {
    (from, to, middle) = (layout.spot(strand.low), layout.spot(strand.high), layout.middle(strand))
    expect sheared(all_strands, layout, from, to) == [strand]
    expect sheared(all_strands, layout, middle, middle) == [strand]
  }
}

test "shears that cross the middle half of any strand cut it" {
  (layout, share) = (each(Layout.all), each(0.25, 0.5, 0.75))
  for strand in all_strands {
    (from, to) = (layout.spot(strand.low), layout.spot(strand.high))
    (crossing, across) = (from.toward(to, share), (to - from).quarter_turned())
    expect sheared([strand], layout, crossing - across, crossing + across) == [strand]
  }
}
