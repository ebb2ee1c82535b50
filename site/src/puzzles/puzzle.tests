import ../rules/design { Design }
import ../rules/lattice { Strand, joining }
import ../rules/samples { crowded, diamond, mesh, tiny, triangle }

test "the elder's remembered networks still earn the scores that they were found with" {
  scores = List.filled_by(handmade.size, i => Puzzle(i + 1).par?.score.points() else 0)
  expect scores == [314, 407, 414, 607, 609, 505, 211, 410, 607, 510, 705, 717]
}

fn par_of(design: Design, elder: [Strand]) -> Int? {
  Puzzle.made(MadeId(Code(design, elder)))?.par?.score.points()
}

test "a made log's par is its elder's score" {
  expect par_of(tiny(), strands_along(diamond)) == 122
  expect par_of(tiny(), strands_along(triangle)) == 124
  expect par_of(Design { ..tiny(), growth: 8 }, strands_along(diamond)) == 100
  expect par_of(crowded(), mesh()) == 1200
}

test "a log that couldn't have been finished has no puzzle" {
  elder = strands_along(diamond)
  expect par_of(tiny(), []) is none and par_of(tiny(), elder[1..]) is none
  expect par_of(Design { ..tiny(), slugs: 2 }, elder) is none
  expect par_of(Design { ..tiny(), name: each("", " ") }, elder) is none

  // Each of these would keep its light without the strand that's at fault.
  var knotted = tiny()
  _ = knotted.apply(:stroke(:knot, [0]))
  expect par_of(knotted, elder + [joining(0, 1)]) is none
  expect par_of(Design { ..tiny(), growth: 9 }, elder + [joining(133, 134)]) is none
  expect par_of(tiny(), elder + [elder[0]]) is none
}

test "only a made log takes a new name" {
  made = Puzzle.made(MadeId(Code(tiny(), strands_along(diamond)))) else panic("Tiny is sound")
  expect (made.title_given(none), made.title_given("Oak")) == ("Tiny", "Oak")
  expect [12, 13].map(number => Puzzle(number).title_given("Oak"))
    == ["12. The Old Giant", "13. Wild Log"]
}
