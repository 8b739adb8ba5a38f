// The side panel: how the game stands, and the buttons that move it on.
import icons { Icon }
import ./hand
import ./outlook
import ./session
import ./wording

pub view Figures() {
  live game = session.game

  <dl class="figures">
    <div>
      <dt>"Stars"</dt>
      <dd>
        "{@game.stars}" if @game.goal is some(goal) { <small>" / {goal}"</small> }
      </dd>
    </div>
    <div><dt>"Coins"</dt><dd>"{@game.coins}"</dd></div>
    <div><dt>"Turn"</dt><dd>"{@game.turn}"<small>" / {@game.last_turn}"</small></dd></div>
  </dl>
}

pub view Outlook() {
  live lead = if hand.trial is none { "As things stand" } else { "With this {hand.kind.name}" }

  <p class="outlook" class.hopeful={outlook.ending.outcome() == :won}>
    "{@lead}, {wording.outlook(outlook.ending)}."
  </p>
}

pub view TurnButtons() {
  <div class="turn-buttons">
    <button class="primary" disabled={not session.is_playing} on.click={session.end_turn()}>
      <Icon name={icons.step_forward}/>"Next turn"
    </button>
  </div>
}
