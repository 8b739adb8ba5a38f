// The side panel's card about the district or the tile that the player is pointing at.
import browser
import ./hand
import ./outlook
import ./rules/forecast
import ./rules/district { District }
import ./rules/game { Move, door_cost, salvage_value }
import ./rules/sky { Spot }
import ./session
import ./tray { Portrait }
import ./wording

// Returns false if the card has no more to show in that direction.
pub fn scroll_card(pixels: F64) -> Bool {
  card = document.element("section.inspector")
  was = card.scroll_top
  card.scroll_by(top: pixels, behavior: :instant)
  card.scroll_top != was
}

pub view Inspector() {
  <section class="inspector" aria-label="Inspector" aria-live="polite" tabindex="0">
    if hand.subject is some(spot) {
      if session.game.sky.at(spot) is some(district) {
        <Summary title={district.kind.label} district={district} spot={spot}/>
        <p class="stores">"In store: {wording.stores(district).join(", ")}"</p>
        if session.is_playing {
          if session.game.sky.bands[spot.row].is_in_reach {
            <Changes district={district} spot={spot}/>
          }
          <Events/>
        }
      } else {
        <Plan spot={spot}/>
      }
    } else {
      <header>
        <Portrait kind={hand.kind}/>
        <hgroup><h3>"Moor {wording.one(hand.kind)}"</h3><p>{wording.purpose(hand.kind)}</p></hgroup>
      </header>
      <p class="muted">
        "Try any open tile to see who it would meet, and when. A + marks one where it can start work at once. Or pick a district to look inside."
      </p>
      <p class="muted">{wording.drift(session.game.storm)}</p>
    }
  </section>
}

view Summary(title: Str, district: District, spot: Spot) {
  live climate = session.game.sky.bands[spot.row].climate

  <header>
    <Portrait kind={district.kind}/>
    <hgroup><h3>{title}</h3><p>"In {wording.place(spot)}, {wording.doors(district)}"</p></hgroup>
  </header>
  if district.kind.needs is some(needed) and needed != @climate {
    <p class="caution">"It's idle in a {@climate.label} band. It needs a {needed.label} one."</p>
  }
}

view Plan(spot: Spot) {
  if hand.trial?.sky.at(spot) is some(district) {
    <Summary title="New {district.kind.name}" district={district} spot={spot}/>
    <button class="small moor" on.click={hand.tap(spot)}>
      "Moor it here for {district.kind.cost} coins"
    </button>
    <Events/>
  } else if hand.objection is some(reason) {
    <hgroup><h3>"Open cloud"</h3><p>"In {wording.place(spot)}"</p></hgroup>
    <p class="caution">{wording.refusal(reason)}</p>
  }
}

view Events() {
  live turns = min(forecast.horizon, outlook.ending.turn - session.game.turn)

  if outlook.events.is_empty() {
    <p class="muted lonely">
      "It lines up with nobody in another band in the next {@turns.with_noun("turn", "turns")}."
    </p>
  } else {
    <ol class="events" aria-label="Turns to come">
      for index, coming in outlook.events key index {
        <li class.storm={coming.happening is :thrown(_, _)}>
          <b>"in {coming.in_turns}"</b>" "<span>{wording.happening(coming.happening)}</span>
        </li>
      }
    </ol>
  }
}

view Changes(district: District, spot: Spot) {
  <div class="row">
    if district.kind != :dock {
      <Change
        move={:turn_door(spot)}
        label="Turn door (−{door_cost})"
        tip="Costs {door_cost.with_noun("coin", "coins")}"
      />
    }
    <Change
      move={:salvage(spot)}
      label="Salvage (+{salvage_value(district.kind)})"
      tip="Gives back {salvage_value(district.kind).with_noun("coin", "coins")}. Its goods are lost."
    />
  </div>
}

view Change(move: Move, label: Str, tip: Str) {
  <button class="small" data-tip={tip} on.click={_ = session.attempt(move)}>{label}</button>
}
