// The game that's being played, and the turn that's being played back.
import widgets/toasts
import ./picture/pose { timeline_of }
import ./rules/charters { Charter }
import ./rules/game { Game, Move, Report }
import ./wording

pub data Playback { report: Report, began: MonotonicTime }

pub var game = Game(Charter.first_harvest.setup())

// A turn takes effect at once, and its playback is only for show. So it's safe to cut short.
pub var playback: Playback? = none

pub live is_playing = @game.outcome() == :playing

// Makes the move, or else says why it can't be made.
pub fn attempt(move: Move) -> Bool {
  @game.play(move) catch refusal {
    toasts.show(wording.refusal(refusal), kind: :warning, duration: 3s)
    return false
  }

  @playback = none
  true
}

pub fn end_turn() {
  if not @is_playing { return }
  play_back(@game.end_turn())
}

action play_back(report: Report) {
  restart if running

  @playback = Playback { report, began: Clock.monotonic() }
  await sleep(seconds(timeline_of(report).work))
  @playback = none
}

fn seconds(count: F64) -> Duration { Duration.from_ms((1000.0 * count).to_int_clamped()) }
