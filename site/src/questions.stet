// The two steps that can't be undone, and so ask first: starting over, and leaving a planet.
import widgets/dialog
import ./looking
import ./playback
import ./rules/game { Game }
import ./save
import ./session

// Asks before a game's moves are thrown away. The answer is no if another tab has changed the game
// meanwhile.
fn may_discard(shown: Game, question: Str, detail: Str, accept: Str) -> Bool {
  claim if result { shown.moves.is_empty() or dialog.confirm returned true }

  // Otherwise a last turn's result could open on top of the question.
  playback.halt()
  if shown.moves.is_empty() { return true }
  asked_about = copy save.book
  is_sure = await dialog.confirm(question, detail: detail, accept: accept, is_destructive: true)
  is_sure and save.book == asked_about
}

pub fn start_over() {
  detail = "This game's moves will be lost. Your best results are kept."
  if not await may_discard(session.game, "Start over?", detail, "Clear my moves") { return }
  looking.come_back()
  _ = save.change(it => it.start_over())
}

// Returns false if the player stays on this one.
pub fn find_new_planet() -> Bool {
  detail = "Its towns will be lost."
  if not await may_discard(session.game, "Leave this planet?", detail, "Leave it") { return false }
  looking.come_back()
  seed = 1 + Random.below(9999)
  save.change(it => it.find_new_planet(seed))
}
