// Today's game, and the ways to change it: a move, a turn, Undo, and setting out on another voyage.
import widgets/toasts
import ./looking
import ./playback
import ./rules/game { Game, Move, Refusal }
import ./rules/logbook { Voyage }
import ./save
import ./sound
import ./tune
import ./wording

pub live game: Game = save.book.game()
pub live is_playing = @game.outcome() == :playing

pub fn explain(move: Move, refusal: Refusal) -> Text {
  if looking.is_ahead { wording.refusal_today(move, refusal) } else { wording.refusal(refusal) }
}

// Makes the move today, whichever turn is in view, or else says why it can't be made.
pub fn attempt(move: Move) -> Bool {
  var next = copy @game
  next.play(move) catch refusal {
    toasts.show(explain(move, refusal), kind: :warning, duration: 3s)
    return false
  }

  playback.halt()
  if not save.change(it => it.write(next)) { return false }
  sound.play(tune.move_made)
  true
}

pub fn end_turn() {
  if not @is_playing { return }
  looking.come_back()
  var next = copy @game
  report = next.end_turn()
  if not save.change(it => it.write(next)) { return playback.halt() }
  sound.play(tune.tune_of(report))
  playback.start(report)
}

pub fn undo() {
  playback.halt()
  _ = save.change(it => it.take_back())
}

// Each voyage keeps its own game, so nothing is lost by leaving one.
pub fn set_out(voyage: Voyage) {
  leave_game()
  save.set_voyage(voyage)
}

// For when another game takes the place of the one on show.
pub fn leave_game() {
  playback.halt()
  looking.come_back()
}
