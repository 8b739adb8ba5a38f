// The slider that chooses a turn to look at, with its marks for stars and medals.
import icons { Icon }
import ./looking
import ./outlook
import ./rules/charters { Medal }
import ./save
import ./session

// It keeps its room once the game is over, so that the page doesn't move.
pub view Timeline() {
  <div class="timeline">
    if session.is_playing {
      <Step label="Look earlier" turns={-1}><Icon name={icons.chevron_left}/></Step>
      <Track/>
      <Step label="Look later" turns={1}><Icon name={icons.chevron_right}/></Step>
    }
  </div>
}

// A turn is only a few pixels of a phone's slider, so a finger needs these. The keys don't.
view Step(label: Str, turns: Int, children: view()) {
  <button
    class="ghost icon"
    aria-label={label}
    tabindex="-1"
    on.click={looking.look_at(looking.turn_in_view + turns)}
  >
    children()
  </button>
}

// How far along the track a turn is, as a percentage.
fn along(turn: Int) -> F64 {
  100.0 * F64(turn - session.game.turn) / F64(session.game.last_turn - session.game.turn)
}

view Track() {
  <div class="track">
    <span class="now" aria-hidden="true">"Now"</span>
    <input
      type="range"
      aria-label="Turn in view"
      aria-valuetext={
        if looking.is_ahead {
          "Turn {looking.turn_in_view}"
        } else {
          "Now, turn {session.game.turn}"
        }
      }
      min={session.game.turn}
      max={session.game.last_turn}
      value={looking.turn_in_view}
      on.input={looking.look_at(value)}
      // Its arrow keys would otherwise move the aim.
      on.keydown={if event.key.starts_with("Arrow") { event.stop_propagation() }}
    />
    <div class="ticks">
      for _ in session.game.turn..=session.game.last_turn { <i></i> }
    </div>
    <ul class="marks" aria-label="Marks on the timeline">
      for turn in outlook.star_turns {
        <li class="star" style.left="{along(turn)}%">
          <span class="sr-only">"A star on turn {turn}"</span>
        </li>
      }
      if save.book.voyage is :charter(charter) {
        <Limit medal={:gold} turn={charter.gold}/>
        <Limit medal={:silver} turn={charter.silver}/>
      }
      <li class="last">
        <span class="sr-only">"The last turn is "</span>"{session.game.last_turn}"
      </li>
    </ul>
  </div>
}

view Limit(medal: Medal, turn: Int) {
  if turn >= session.game.turn {
    <li class="limit {medal.name}" style.left="{along(turn)}%">
      <span class="sr-only">"The limit for {medal.name} is turn "</span>"{turn}"
    </li>
  }
}
