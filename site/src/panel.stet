// The side panel: how the game stands, and the buttons that move it on.
import icons { Icon }
import ./hand
import ./looking
import ./outlook
import ./playback
import ./questions
import ./session
import ./voyages { Onward }
import ./wording

pub view Figures() {
  live game = session.game
  live when = if looking.is_ahead { " now" } else { "" }

  <dl class="figures">
    <div>
      <dt>"Stars{@when}"</dt>
      <dd>
        "{min(@game.stars, @game.goal else @game.stars)}"
        if @game.goal is some(goal) { <small>" / {goal}"</small> }
      </dd>
    </div>
    <div><dt>"Coins{@when}"</dt><dd>"{@game.coins}"</dd></div>
    <div><dt>"Turn{@when}"</dt><dd>"{@game.turn}"<small>" / {@game.last_turn}"</small></dd></div>
  </dl>
}

pub view Outlook() {
  live lead = if hand.trial is none { "As things stand" } else { "With this {hand.kind.name}" }
  live why = outlook.why_no_stars.map(reason => ": {wording.shortfall(reason)}") else ""

  <p class="outlook" class.hopeful={outlook.ending.outcome() == :won}>
    if session.is_playing {
      "{@lead}, {wording.outlook(outlook.ending)}{@why}."
    } else if session.game.outcome() == :won {
      "The charter is complete."
    } else {
      "Time has run out."
    }
  </p>
}

pub view TurnButtons() {
  live is_untouched = session.game.moves.is_empty()

  <div class="turn-buttons">
    if session.is_playing or playback.current is not none {
      <button class="primary" disabled={not session.is_playing} on.click={session.end_turn()}>
        "Next turn"
      </button>
      <button class="run" disabled={not session.is_playing} on.click={playback.toggle_running()}>
        if playback.is_running {
          <Icon name={icons.pause}/>"Pause"
        } else {
          <Icon name={icons.play}/>"Run"
        }
      </button>
    } else if not playback.shows_ending {
      <Onward/>
    }
    <button
      class="icon"
      aria-label="Undo"
      data-tip="Undo"
      disabled={@is_untouched}
      on.click={session.undo()}
    >
      <Icon name={icons.undo_2}/>
    </button>
    <button
      class="icon"
      aria-label="Start over"
      data-tip="Start over"
      disabled={@is_untouched}
      on.click={await questions.start_over()}
    >
      <Icon name={icons.refresh_ccw}/>
    </button>
  </div>
}
