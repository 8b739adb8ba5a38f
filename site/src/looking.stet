// The turn that's in view, which is today unless the player is looking ahead.
import ./playback
import ./rules/game { Game }
import ./rules/game_forecast { Future }
import ./session

// The later turn that the player is looking at, or none if today is in view.
pub var chosen_turn: Int? = none

pub live is_ahead = @chosen_turn is not none
pub live turn_in_view: Int = @chosen_turn else session.game.turn

// These leave out any district that's being aimed, since they decide where it's aimed.
pub live future = Future(session.game)
pub live in_view: Game = @future.on(@turn_in_view)

// A turn that's off either end of the timeline is taken as that end.
pub fn look_at(turn: Int) {
  // Moves, medals and best scores all live in the save, so looking changes none of them.
  claim never uses Storage

  if not session.is_playing or turn <= session.game.turn { return come_back() }
  playback.halt()
  @chosen_turn = min(turn, session.game.last_turn)
}

pub fn come_back() { @chosen_turn = none }
