// Playing a turn back, Run, which passes turn after turn, and the result that follows the last one.
import ./looking
import ./picture/pose { stage_ends }
import ./rules/game { Report }
import ./session
import ./sound

pub data Playback { report: Report, began: MonotonicTime }

// A turn takes effect at once, and its playback is only for show. So it's safe to cut short.
pub var current: Playback? = none

// Whether turns are passing by themselves.
pub var is_running = false

// The result is shown once the last turn has been played back, until the player moves on.
pub var shows_ending = false

pub action start(report: Report) {
  restart if running

  @current = Playback { report, began: Clock.monotonic() }
  await sleep(seconds(stage_ends(report).work))
  @current = none
  if session.is_playing { return }
  @is_running = false
  @shows_ending = true
}

fn seconds(count: F64) -> Duration { Duration.from_ms((1000.0 * count).to_int_clamped()) }

// Stops the playback, its sound and Run, and puts away the result.
pub fn halt() {
  start.stop()
  sound.hush()
  @current = none
  @is_running = false
  @shows_ending = false
}

pub fn dismiss_ending() { @shows_ending = false }

pub fn toggle_running() {
  looking.come_back()
  @is_running = session.is_playing and not @is_running
}

pub fn pause() { @is_running = false }

task run {
  run while @is_running and @current is none

  await sleep(80ms)
  session.end_turn()
}
