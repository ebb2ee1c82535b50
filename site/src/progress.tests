import json
import ./player { fork, ring, tiny_with }
import ./rules/lattice { Pore, strands_along }
import ./rules/level { SlugCount }
import ./rules/samples { diamond, drawn, tangle, tiny, triangle }
import ./salvage { salvage }

// The points are worked out by hand. The two with a stray strand tie, and so do the two rings.
table Try         | threads: List<List<Pore>> | points: Int {
  dark            | fork[..1].list()          | 0
  forked          | fork                      | 121
  stray_left      | fork + [[0, 1]]           | 119
  stray_right     | fork + [[1, 2]]           | 119
  ringed          | ring                      | 314
  ringed_backward | ring.reversed()           | 314
}

fn Try.network(self) -> Network { drawn(Puzzle(1).level, @threads) }

fn Progress.try_out(edit self, network: Network) {
  @keep_strands(:numbered(1), network.strands)
  @keep_best(Puzzle(1), network, attack(network).score)
}

test "the best is the first of the highest tries that's lit, and reaches an older save's points" (
  tries: List<Try>,
) {
  older_points = each(0, 119, 200, 314)
  var progress = json.decode<Progress>(json.fill(`{"records":[[1,{"points":?}]]}`, older_points))
  for one in tries { progress.try_out(one.network()) }

  highest = (tries.map(one => one.points) + [older_points]).max()
  first = tries.first_where(one => one.points > 0 and one.points == highest)
  expect progress.best_in(Puzzle(1)) == first.map(one => one.network())
  expect progress.record(:numbered(1)).points == highest
}

test "a best network that has lost a strand isn't offered, until its points are matched" {
  var progress = Progress {}
  progress.try_out(Try.ringed.network())
  progress.keep_strands(:numbered(1), [])
  progress = salvage(json.encode(progress).replace(`"high":49`, `"high":"lots"`))
  expect progress.record(:numbered(1)).best.size == 15
    and progress.record(:numbered(1)).points == 314
  expect progress.best_in(Puzzle(1)) is none
  progress.try_out(Try.forked.network())
  expect progress.best_in(Puzzle(1)) is none
  progress.try_out(Try.ringed_backward.network())
  expect progress.best_in(Puzzle(1)) == Try.ringed_backward.network()
}

test "any try that keeps a light can be finished, and its score is par" (
  seed: u32,
  slugs: SlugCount,
) {
  tried = tangle(seed, slugs: slugs)
  design = Design.of_level(tried.level) else panic("a tangle's log is within the limits")
  var progress = Progress {}
  progress.keep_design(Design { ..design, growth: max(99 - tried.growth_left, 1) })
  trial = Puzzle.draft(progress.draft.design)
  network = Network.regrown(trial.level, tried.strands)
  score = attack(network).score
  progress.keep_best(trial, network, score)
  expect progress.finish_draft()?.par?.score == if score.lights > 0 { score } else { none }
}

test "made logs stay in the order that they arrived, whichever are removed" (
  steps: List<(Bool, u8)>,
) {
  ids = [diamond, triangle, diamond + [65], triangle + [63]].map(elder => MadeId(tiny_with(elder)))
  var progress = Progress {}, arrived = List<MadeId>()
  for (is_removal, pick) in steps {
    id = ids[pick % 4]
    if is_removal { progress.remove(id) } else { progress.choose(:made(id)) }
    if is_removal { arrived.retain(other => other != id) }
    if not is_removal and not arrived.has(id) { arrived.push(id) }
  }

  expect json.decode<Progress>(json.encode(progress)).made.keys() == arrived
}

fn Progress.receive(edit self, code: Code) -> MadeId {
  id = @id_for(code)
  @choose(:made(id))
  id
}

fn tiny_called(name: Name) -> Code { Code(Design { ..tiny(), name }, strands_along(diamond)) }

test "a name is kept just as it's typed, or is refused for the right reason" {
  id = MadeId(tiny_called("Tiny"))
  var before = Progress {}
  for code in [
    tiny_called("Tiny"),
    tiny_called("Twin"),
    Code(Design { ..tiny(), name: "Other" }, strands_along(triangle)),
  ] {
    before.choose(:made(MadeId(code)))
  }

  cases: List<(Text, RenameRefusal?)> = [
    ("", :blank),
    ("   ", :blank),
    ("a".repeat(31), :too_long),
    ("🍄".repeat(31), :too_long),
    ("Twin", :duplicate),
    ("Tiny", none),
    ("Other", none),
    ("twin", none),
    (" Twin ", none),
    ("a", none),
    ("🍄".repeat(30), none),
  ]

  for (typed, refusal) in cases {
    var progress = copy before
    expect progress.rename(id, typed) == refusal
    expect (progress == before) == (refusal is not none or typed == "Tiny")
    expect progress.code_of(id) == tiny_called(if refusal is none { Name(typed) } else { "Tiny" })
  }

  before.remove(id)
  expect before.rename(id, "Acorn") == :gone and not before.made.has(id)
}

type Step = receive | finish | rename | remove | score

// The model is a plain list, in which a log is known by its name and its elder.
data Listed { name: Name, is_diamond: Bool, points: Int = 0 }

fn Listed.elder(self) -> List<Pore> {
  if @is_diamond { diamond } else { triangle }
}

fn Listed.design(self) -> Design { Design { ..tiny(), name: @name } }

fn Listed.code(self) -> Code { Code(@design(), strands_along(@elder())) }

fn Progress.finish_as(edit self, log: Listed) -> Puzzle? {
  @keep_design(log.design())
  trial = Puzzle.draft(log.design())
  network = drawn(trial.level, [log.elder()])
  @keep_best(trial, network, attack(network).score)
  @finish_draft()
}

test "however logs arrive, are renamed and go, each is listed once with its own place and points" (
  steps: List<(Step, u8, u8)>,
) {
  set_time_limit(120s)
  names: List<Name> = ["A", "B", "C"]
  var progress = Progress {}, model = List<Listed>()
  for turn, (step, pick, naming) in steps[..min(steps.size, 30)] {
    name = names[naming % 3]
    if step is :receive | :finish {
      log = Listed { name, is_diamond: pick % 4 > 0 }
      if step == :receive { _ = progress.receive(log.code()) } else { _ = progress.finish_as(log) }
      if not model.any(other => other.code() == log.code()) { model.push(log) }
      expect progress.current_made.map(id => progress.code_of(id)) == log.code()
    } else if not model.is_empty() {
      place = pick % model.size
      id = progress.made.keys()[place]
      if step == :remove {
        progress.remove(id)
        _ = model.remove(place)
      } else if step == :score {
        progress.made[id] = Record { ..progress.record(:made(id)), points: turn }
        model[place].points = turn
      } else {
        is_diamond = model[place].is_diamond
        is_taken = model[place].name != name
          and model.any(other => other.name == name and other.is_diamond == is_diamond)
        expect progress.rename(id, name) == if is_taken { RenameRefusal.duplicate } else { none }
        if not is_taken { model[place].name = name }
      }
    }
  }

  saved = json.decode<Progress>(json.encode(progress))
  expect saved.made.map((id, record) => (saved.code_of(id), record.points))
    == model.map(log => (log.code(), log.points))
}

// A dialog or another tab can hold an id for any length of time.
test "whatever arrives later, a removed log's id stands for no log, even in a salvaged save" (
  steps: List<(Step, u8, Bool)>,
) {
  set_time_limit(120s)
  names: List<Name> = ["A", "B"]
  var progress = Progress {}, removed = List<MadeId>()
  for (step, pick, is_damaged) in steps[..min(steps.size, 30)] {
    log = Listed { name: names[pick / 16 % 2], is_diamond: true }
    ids = progress.made.keys()
    match step {
      :receive => _ = progress.receive(log.code())
      :finish => _ = progress.finish_as(log)
      :rename if not ids.is_empty() => _ = progress.rename(ids[pick % ids.size], log.name)
      :remove if not ids.is_empty() => {
        removed.push(ids[pick % ids.size])
        progress.remove(ids[pick % ids.size])
      }
      else => {
        save = json.encode(progress)
        progress = if is_damaged {
          salvage(save.replace(`"records":[]`, `"records":[[1,lots]]`))
        } else {
          json.decode<Progress>(save)
        }
      }
    }

    expect removed.all(id => progress.is_gone(:made(id)))
  }
}
