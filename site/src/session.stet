// The game that's being played, the turn that's being played back, and the turn that's in view.
import widgets/dialog
import widgets/toasts
import ./picture/pose { timeline_of }
import ./rules/future { Future }
import ./rules/game { Game, Move, Refusal, Report }
import ./rules/logbook { Logbook, Voyage }
import ./save
import ./sound
import ./tune
import ./wording

pub data Playback { report: Report, began: MonotonicTime }

pub live game: Game = save.book.game()
pub live is_playing = @game.outcome() == :playing

// A turn takes effect at once, and its playback is only for show. So it's safe to cut short.
pub var playback: Playback? = none

// Whether turns are passing by themselves.
pub var is_running = false

// The result is shown once the last turn has been played back, until the player moves on.
pub var shows_ending = false

// The later turn that the player is looking at, or none if today is in view.
pub var chosen_turn: Int? = none

pub live is_looking_ahead = @chosen_turn is not none
pub live turn_in_view: Int = @chosen_turn else @game.turn

// These leave out any district that's being aimed, since they decide where it's aimed.
pub live future = Future(@game)
pub live in_view: Game = @future.on(@turn_in_view)

// A turn that's off either end of the timeline is taken as that end.
pub fn look_at(turn: Int) {
  // Moves, medals and best scores all live in the save, so looking changes none of them.
  claim never uses Storage

  if not @is_playing or turn <= @game.turn { return come_back() }
  halt()
  @chosen_turn = min(turn, @game.last_turn)
}

pub fn come_back() { @chosen_turn = none }

pub fn dismiss_ending() { @shows_ending = false }

fn halt() {
  play_back.stop()
  sound.hush()
  @playback = none
  @is_running = false
  @shows_ending = false
}

// For when another game takes the place of the one on show.
pub fn start_afresh() {
  halt()
  come_back()
}

pub fn explain(move: Move, refusal: Refusal) -> Text {
  if @is_looking_ahead { wording.refusal_today(move, refusal) } else { wording.refusal(refusal) }
}

// Makes the move today, whichever turn is in view, or else says why it can't be made.
pub fn attempt(move: Move) -> Bool {
  var next = copy @game
  next.play(move) catch refusal {
    toasts.show(explain(move, refusal), kind: :warning, duration: 3s)
    return false
  }

  halt()
  if not save.change(it => it.write(next)) { return false }
  sound.play(tune.mooring)
  true
}

pub fn end_turn() {
  if not @is_playing { return }
  come_back()
  var next = copy @game
  report = next.end_turn()
  if not save.change(it => it.write(next)) { return halt() }
  sound.play(tune.tune_of(report))
  play_back(report)
}

action play_back(report: Report) {
  restart if running

  @playback = Playback { report, began: Clock.monotonic() }
  await sleep(seconds(timeline_of(report).work))
  @playback = none
  if @is_playing { return }
  @is_running = false
  @shows_ending = true
}

fn seconds(count: F64) -> Duration { Duration.from_ms((1000.0 * count).to_int_clamped()) }

pub fn toggle_running() {
  come_back()
  @is_running = @is_playing and not @is_running
}

pub fn pause() { @is_running = false }

task run {
  run while @is_running and @playback is none

  await sleep(80ms)
  end_turn()
}

// Asks before a game's moves are thrown away. The answer is no if another tab has changed the game
// meanwhile.
fn may_discard(shown: Game, question: Str, detail: Str, accept: Str) -> Bool {
  claim if result { shown.moves.is_empty() or dialog.confirm returned true }

  // Otherwise a last turn's result could open on top of the question.
  halt()
  if shown.moves.is_empty() { return true }
  asked_about = copy save.book
  is_sure = await dialog.confirm(question, detail: detail, accept: accept, is_destructive: true)
  is_sure and save.book == asked_about
}

pub fn undo() {
  halt()
  _ = save.change(it => it.take_back())
}

pub fn start_over() {
  detail = "This game's moves will be lost. Your best results are kept."
  if not await may_discard(@game, "Start over?", detail, "Clear my moves") { return }
  come_back()
  _ = save.change(it => it.start_over())
}

// Each voyage keeps its own game, so nothing is lost by leaving one.
pub fn set_out(voyage: Voyage) {
  start_afresh()
  save.choose_voyage(voyage)
}

// Returns false if the player stays on this one.
pub fn find_new_planet() -> Bool {
  if not await may_discard(@game, "Leave this planet?", "Its towns will be lost.", "Leave it") {
    return false
  }

  come_back()
  seed = 1 + Random.below(9999)
  save.change(it => it.find_new_planet(seed))
}
