// The side panel's card about the district or the tile that the player is pointing at.
import browser
import ./hand
import ./looking
import ./outlook
import ./press
import ./rules/district { District }
import ./rules/forecast { Event }
import ./rules/game { Move, door_cost, sail_cost, salvage_value }
import ./rules/sky { Spot }
import ./session
import ./tray { Portrait }
import ./wording

// Returns false if the card has no more to show in that direction.
pub fn scroll_card(pixels: F64) -> Bool {
  card = document.element("section.inspector")
  was = card.scroll_top
  card.scroll_by(top: pixels, behavior: :instant)
  card.scroll_top != was
}

pub view Inspector() {
  <section class="inspector" aria-label="Inspector" aria-live="polite" tabindex="0">
    if hand.subject_id is some(id) {
      // Each district has its own buttons, so one that has the focus can't pass to another.
      <Card id={id} key={hand.identify(id)}/>
    } else if (hand.cursor, hand.berth, hand.objection) is (some(spot), some(berth), some(reason)) {
      <hgroup><h3>"Open cloud"</h3><p>"In {wording.place(spot)}"</p><Today spot={berth}/></hgroup>
      <p class="caution">{session.explain(:moor(berth, hand.kind, hand.facing), reason)}</p>
    } else {
      <header>
        <Portrait kind={hand.kind}/>
        <hgroup><h3>"Moor {wording.one(hand.kind)}"</h3><p>{wording.purpose(hand.kind)}</p></hgroup>
      </header>
      <p class="muted">
        "Try any open tile to see who it would meet, and when. A + marks one where it can start work at once. Or pick a district to look inside."
      </p>
      <p class="muted">{wording.drift(session.game.storm)}</p>
    }
  </section>
}

// A district as it is in the view, and what can be done about it today.
view Card(id: Int) {
  spot = outlook.shown.sky.find(id) else return
  district = outlook.shown.sky.at(spot) else return
  today = outlook.planned.sky.find(id) else return
  climate = session.game.sky.bands[spot.row].climate
  is_new = hand.trial is not none

  <header>
    <Portrait kind={district.kind}/>
    <hgroup>
      <h3>
        if is_new { "New {district.kind.name}" } else { {district.kind.label} }
      </h3>
      <p>"In {wording.place(spot)}, {wording.doors(district)}"</p>
      <Today spot={today}/>
    </hgroup>
  </header>

  // These come first, so that choosing a line can't slide them under the pointer.
  if not is_new and session.is_playing and session.game.sky.bands[today.row].is_in_reach {
    <Changes district={district} spot={today}/>
  }
  <Sail id={id} today={today}/>
  if district.kind.needs is some(needed) and needed != climate {
    <p class="caution">"It's idle in a {climate.label} band. It needs a {needed.label} one."</p>
  }
  if is_new { <Detours id={id}/> }
  if looking.is_ahead {
    <p class="stores">
      "In store on turn {outlook.shown.turn}: {wording.stores(district).join(", ")}"
    </p>
  } else if not is_new {
    <p class="stores">"In store: {wording.stores(district).join(", ")}"</p>
  }
  if is_new {
    <button class="small moor" on.click={press.at_aim()}>
      "Moor it here for {district.kind.cost} coins"
    </button>
  }
  if session.is_playing { <Events id={id}/> }
}

view Today(spot: Spot) {
  if looking.is_ahead {
    <p class="today">"Today's tile is {wording.place(spot)}."</p>
  }
}

// Today's sail may be gone by the turn that's in view.
view Sail(id: Int, today: Spot) {
  if session.game.sky.at(today)?.has_sail == true {
    <p class="sail">
      if outlook.future.throws(id, looking.turn_in_view).first() is some(first) {
        "It has a sail today, which a throw uses up on turn {first.turn}."
      } else {
        "It has a sail, good for one throw of its raft."
      }
    </p>
  }
}

// Why the district that's being aimed may not be shown on the tile that's pointed at.
view Detours(id: Int) {
  live throws = outlook.future.throws(id, looking.turn_in_view)
  live aimed_turn = looking.in_view.turn

  if not @throws.is_empty() { <p class="caution">{wording.throws(@throws)}</p> }
  if outlook.shown.turn < @aimed_turn {
    <p class="caution">
      "With it you win on turn {outlook.shown.turn}, before turn {@aimed_turn}."
    </p>
  } else if outlook.shown.turn > @aimed_turn {
    <p class="caution">"It's aimed at turn {@aimed_turn}, but with it you no longer win then."</p>
  }
}

view Events(id: Int) {
  live turns = min(forecast.horizon, outlook.ending.turn - session.game.turn)

  if outlook.events.is_empty() {
    <p class="muted lonely">
      "It lines up with nobody in another band in the next {@turns.with_noun("turn", "turns")}."
    </p>
  } else {
    <ol class="events" aria-label="Turns to come">
      for index, coming in outlook.events key index {
        <li class.storm={coming.happening is :thrown(_, _)}>
          if hand.trial is none {
            <button
              class="plain"
              aria-current={session.game.turn + coming.in_turns == looking.chosen_turn}
              on.focus={hand.follow(id)}
              on.click={look_in(id, coming.in_turns)}
            >
              <Line coming={coming}/>
            </button>
          } else {
            <Line coming={coming}/>
          }
        </li>
      }
    </ol>
  }
  if looking.is_ahead {
    <p class="muted">"Counted from today, turn {session.game.turn}."</p>
  }
}

view Line(coming: Event) {
  <b>"in {coming.in_turns}"</b>" "<span>{wording.happening(coming.happening)}</span>
}

// The cursor would stay on its tile, so the district is picked to keep its card on show.
fn look_in(id: Int, turns: Int) {
  hand.follow(id)
  looking.look_at(session.game.turn + turns)
}

view Changes(district: District, spot: Spot) {
  <div class="row" on.focusin={hand.follow(district.id)}>
    if district.kind != :dock {
      <Change
        id={district.id}
        move={:turn_door(spot)}
        label="Turn door (−{door_cost})"
        tip="Costs {door_cost.with_noun("coin", "coins")}"
      />
    }
    <Change
      id={district.id}
      move={:salvage(spot)}
      label="Salvage (+{salvage_value(district.kind)})"
      tip="Gives back {salvage_value(district.kind).with_noun("coin", "coins")}. Its goods are lost."
    />
    // It stays once there's a sail, so that it keeps the focus and nothing slides under the
    // pointer.
    <button
      class="small"
      data-tip="Costs {sail_cost} coins. The storm will throw its raft once, however long it is."
      aria-disabled={session.game.sky.at(spot)?.has_sail == true}
      on.click={change(district.id, :hoist_sail(spot))}
    >
      "Hoist sail (−{sail_cost})"
    </button>
  </div>
}

// A move can take the district from under the cursor in the view, so the side panel follows it.
fn change(id: Int, move: Move) {
  hand.follow(id)
  _ = session.attempt(move)
}

view Change(id: Int, move: Move, label: Str, tip: Str) {
  <button class="small" data-tip={tip} on.click={change(id, move)}>{label}</button>
}
