// The game in progress. Whatever saves begins with `@save.catch_up()`, so that it goes on from the
// latest that any tab has saved. app.stet has the claim that holds it to that.
import ./browser_save { shared_progress }
import ./drafting { Drafting }
import ./play { Play }
import ./progress { Draft, Progress, Record, RenameRefusal }
import ./puzzles/code { Code }
import ./puzzles/puzzle { MadeId, Puzzle }
import ./rules/change { Change }
import ./rules/design { Design, Edit, Excess, Name }

pub type Mode = playing | editing | trying

// What has gone wrong, for the line above the log to say. The next move ends either, and opening a
// log or the maker ends the one about a link.
pub type Notice = bad_link | lost_progress

live save = shared_progress(on.news: follow_save(), on.damage: @notices.add(:lost_progress))
pub live progress = @save.progress

pub var notices = if @save.is_damaged { Set.of([Notice.lost_progress]) } else { Set<Notice>() }

pub var mode = Mode.playing

// This stays open behind the maker.
pub var chosen = @progress.last_chosen()
var play = Play(@chosen, @progress)
var drafting = Drafting(@progress.draft.design)

// The network that's being played is the one that a reload would bring back.
tested claim @play.network == @progress.network_in(@play.puzzle)
tested claim @drafting.design == @progress.draft.design

pub live puzzle = @play.puzzle
pub live network = @play.network
pub live hunt = @play.hunt
pub live is_showing_elder = @play.is_showing_elder
pub live design = @drafting.design
pub live is_editing = @mode == :editing

pub live can_undo = if @is_editing {
  @drafting.history.can_undo()
} else {
  @play.history.can_undo()
}

pub live can_redo = if @is_editing {
  @drafting.history.can_redo()
} else {
  @play.history.can_redo()
}

// Scoring a full log takes a moment. These leave out what makes no difference to a best try, so
// that it isn't scored again at each move, or at each letter of a name.
live best_so_far = Record { ..@progress.record(@puzzle.id), name: none, strands: [] }

live draft_so_far = Draft {
  design: Design { ..@design, name: "" },
  record: Record { ..@progress.draft.record, strands: [] },
}

live best = @best_so_far.best_in(@puzzle)
live has_lit_try = @draft_so_far.best_try() is not none

pub live best_points = if @best is none { none } else { @progress.record(@puzzle.id).points }
pub live can_go_back_to_best = @best is some(best) and not best.has_same_strands(@network)

pub live can_finish = @mode != :playing and @design.lacks().is_empty() and @has_lit_try

pub live is_first_move = @puzzle.id == :numbered(1) and @network.strands.is_empty()
pub live is_growing = @hunt is none and not @is_editing
pub live is_hunting = @play.is_hunting()
pub live verdict = @play.verdict()
pub live network_on_show = @play.network_on_show()

// Brings the draft, the chosen log and the network into line with what's saved.
fn follow_save() {
  @drafting.follow(@progress.draft.design)
  if @progress.is_gone(@chosen.id) { @chosen = Puzzle(1) }
  if @mode == :trying and not @design.lacks().is_empty() { @mode = :editing }
  theirs = Play(puzzle_to_play(), @progress)
  if theirs.puzzle != @puzzle or theirs.network != @network { @play = theirs }
}

fn switch_to(mode: Mode) {
  was = replace(edit @mode, mode)
  if mode != was or puzzle_to_play().id != @puzzle.id { @play = Play(puzzle_to_play(), @progress) }
}

fn puzzle_to_play() -> Puzzle {
  if @mode == :trying { Puzzle.draft(@design) } else { @chosen }
}

// A made log is added, if it's new.
pub fn open_log(puzzle: Puzzle) {
  keep_growing()
  shown = if puzzle.id is :made(id) { @progress.code_of(id) } else { none }
  @save.catch_up()
  opening = if shown is some(code) { log_for_card(puzzle, code) } else { puzzle }
  end_notices([:bad_link])
  @save.change(it => it.choose(opening.id))
  @chosen = opening
  @drafting = Drafting(@progress.draft.design)
  switch_to(:playing)
}

// A card that has outlasted its log opens what that log's link would.
fn log_for_card(card: Puzzle, link: Code) -> Puzzle {
  if not @progress.is_gone(card.id) { return card }
  id = @progress.id_for(link)
  if card.id == :made(id) { return card }
  Puzzle.made(id) else panic("a made log opens under any name")
}

// This is none for a log that couldn't have been finished here.
pub fn linked_log(code: Code) -> Puzzle? {
  @save.catch_up()
  Puzzle.made(@progress.id_for(code))
}

pub fn refuse_link() {
  keep_growing()
  @notices.add(:bad_link)
}

// If another tab has removed the log, this has the name that it was last shown with.
pub fn latest_code(id: MadeId) -> Code {
  shown = @progress.code_of(id)
  @save.catch_up()
  if @progress.is_gone(:made(id)) { shown } else { @progress.code_of(id) }
}

// This isn't a move, and leaves the log that's in play alone.
pub fn rename_log(id: MadeId, typed: Str) -> RenameRefusal? {
  @save.catch_up()

  // It works on a copy, since a name that changes nothing mustn't write over a damaged save.
  var renamed = copy @progress
  refusal = renamed.rename(id, typed)
  if renamed != @progress { @save.change(it => it = copy renamed) }
  refusal
}

pub fn remove_log(id: MadeId) {
  was_open = @chosen.id == :made(id)
  @save.catch_up()
  if @progress.is_gone(:made(id)) { return }
  @save.change(it => {
    it.remove(id)
    if was_open { it.choose(:numbered(1)) }
  })

  follow_save()
}

pub fn open_maker() {
  @save.catch_up()
  end_notices([:bad_link])
  switch_to(:editing)
}

pub fn start_from_log() {
  source = Design.of_level(@chosen.level) else panic("every log is within a maker's limits")
  open_maker()
  _ = change_design(:start_from(source))
}

pub fn try_draft() {
  @save.catch_up()
  if not @design.lacks().is_empty() { return }
  @save.change(it => it.start_try())
  switch_to(:trying)
}

pub fn finish_draft() {
  @save.catch_up()
  open_log(@save.change(it => it.finish_draft()) else return)
}

pub fn change_design(change: Edit) -> Excess? {
  var excess: Excess? = none
  move_in_maker(it => excess = it.apply(change))
  excess
}

pub fn rename_draft(name: Name) { move_in_maker(it => it.rename(name)) }

pub fn change_network(change: Change) { move_in_log((it, _) => it.change_network(change)) }

pub fn go_back_to_best() { move_in_log((it, latest) => it.go_back_to_best(latest)) }

pub fn undo_change() {
  if @is_editing { move_in_maker(it => it.undo()) } else { move_in_log((it, _) => it.undo()) }
}

pub fn redo_change() {
  if @is_editing { move_in_maker(it => it.redo()) } else { move_in_log((it, _) => it.redo()) }
}

fn move_in_maker(move: fn(edit Drafting)) {
  make_move(_ => {
    move(edit @drafting)
    edited = @design
    if edited == @progress.draft.design { return false }
    @save.change(it => it.keep_design(edited))
    true
  })
}

// `move` is given the latest progress, and returns whether it changed the network.
fn move_in_log(move: fn(edit Play, Progress) -> Bool) {
  make_move(is_same_log => {
    latest = @progress
    if not is_same_log or not move(edit @play, latest) { return false }
    (id, strands) = (@puzzle.id, @network.strands)
    @save.change(it => it.keep_strands(id, strands))
    true
  })
}

pub fn release_slugs() {
  // A try ends the notices whatever comes of it, so any damage that it finds is told afresh.
  end_notices(Notice.all)
  make_move(is_same_log => {
    if not is_same_log { return false }
    @play.release_slugs()
    tried = @play
    @save.change(it => tried.record_try(edit it))
    if prefers_stillness() { skip_hunt() }
    true
  })
}

// `move` returns whether it was made. It's told if the same log is still in play after catching up,
// since a move that was meant for one log mustn't land in another.
fn make_move(move: fn(Bool) -> Bool) {
  // Damage that this move brings to light is told until the next one.
  (told, id) = (Notice.all.filter(notice => @notices.has(notice)), @puzzle.id)
  @save.catch_up()
  if move(@puzzle.id == id) { end_notices(told) }
}

fn end_notices(ended: [Notice]) { @notices.retain(notice => not ended.has(notice)) }

pub fn skip_hunt() { @play.skip_hunt() }

pub fn keep_growing() { @play.keep_growing() }

pub fn toggle_elder() { @play.toggle_elder() }

pub fn prefers_stillness() -> Bool { Window.matches_media("(prefers-reduced-motion: reduce)") }

task play_hunt {
  run while @is_hunting

  var last_frame = await Window.next_frame()
  loop {
    now = await Window.next_frame()

    // A hidden tab gets no frames, so a long gap counts as a short one.
    @play.advance_hunt(min(now - last_frame, 150.0) / 1000.0)
    last_frame = now
  }
}
