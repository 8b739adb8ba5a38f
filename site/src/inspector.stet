// The side panel's card about the district or the tile that the player is pointing at.
import browser
import ./hand
import ./looking
import ./outlook
import ./press
import ./rules/district { District }
import ./rules/district_forecast { Event }
import ./rules/game { Move, door_cost, sail_cost, salvage_value }
import ./rules/sky { Spot }
import ./session
import ./tray { Portrait }
import ./wording

// Returns false if the card has no more to show in that direction.
pub fn scroll_card(pixels: F64) -> Bool {
  card = document.element("section.inspector")
  was = card.scroll_top
  card.scroll_by(top: pixels, behavior: :instant)
  card.scroll_top != was
}

pub view Inspector() {
  <section class="inspector" aria-label="Inspector" aria-live="polite" tabindex="0">
    if hand.subject_id is some(id) {
      // Each district has its own buttons, so one that has the focus can't pass to another.
      <Card id={id} key={hand.identify(id)}/>
    } else if (hand.aim, hand.berth, hand.objection) is (some(aimed), some(today), some(reason)) {
      <hgroup><h3>"Open cloud"</h3><p>"In {wording.place(aimed)}"</p><Today today={today}/></hgroup>
      <p class="caution">{session.explain(:moor(today, hand.kind, hand.facing), reason)}</p>
    } else {
      <header>
        <Portrait kind={hand.kind}/>
        <hgroup><h3>"Moor {wording.one(hand.kind)}"</h3><p>{wording.purpose(hand.kind)}</p></hgroup>
      </header>
      <p class="muted">
        "Try any open tile to see who it would meet, and when. A + marks one where it can start work at once. Or pick a district to look inside."
      </p>
      <p class="muted">{wording.drift(session.game.storm)}</p>
    }
  </section>
}

// A district as it is on the turn in view, its tile on that turn, and its tile today.
data Placed { district: District, in_view: Spot, today: Spot }

view Card(id: Int) {
  in_view = outlook.shown.sky.find(id) else return
  district = outlook.shown.sky.at(in_view) else return
  today = outlook.planned.sky.find(id) else return
  placed = Placed { district, in_view, today }

  if hand.trial is none { <MooredCard placed={placed}/> } else { <NewCard placed={placed}/> }
}

// A district that's in the game, and what can be done about it today.
view MooredCard(placed: Placed) {
  Placed { district, today, .. } = placed

  <Heading title={district.kind.label} placed={placed}/>

  // These come first, so that choosing a line can't slide them under the pointer.
  if session.is_playing and session.game.sky.bands[today.row].is_in_reach {
    <MoveButtons district={district} today={today}/>
  }
  <Sail id={district.id} today={today}/>
  <Idleness placed={placed}/>
  <Stores district={district}/>
  if session.is_playing {
    <Forecast>
      view line(coming) {
        <PickingButton
          id={district.id}
          class="plain"
          aria-current={session.game.turn + coming.in_turns == looking.chosen_turn}
          on.press={looking.look_at(session.game.turn + coming.in_turns)}
        >
          <Line coming={coming}/>
        </PickingButton>
      }
    </Forecast>
  }
}

// The district that's being aimed, as it would be if it were moored.
view NewCard(placed: Placed) {
  district = placed.district

  <Heading title="New {district.kind.name}" placed={placed}/>
  <Idleness placed={placed}/>
  <Detours id={district.id}/>
  if looking.is_ahead { <Stores district={district}/> }
  <button class="small moor" on.click={press.at_aim()}>
    "Moor it here for {district.kind.cost} coins"
  </button>
  <Forecast line={Line}/>
}

view Heading(title: Str, placed: Placed) {
  <header>
    <Portrait kind={placed.district.kind}/>
    <hgroup>
      <h3>{title}</h3>
      <p>"In {wording.place(placed.in_view)}, {wording.doors(placed.district)}"</p>
      <Today today={placed.today}/>
    </hgroup>
  </header>
}

view Today(today: Spot) {
  if looking.is_ahead {
    <p class="today">"Today's tile is {wording.place(today)}."</p>
  }
}

view Idleness(placed: Placed) {
  climate = session.game.sky.bands[placed.in_view.row].climate

  if placed.district.kind.needs is some(needed) and needed != climate {
    <p class="caution">"It's idle in a {climate.label} band. It needs a {needed.label} one."</p>
  }
}

view Stores(district: District) {
  when = if looking.is_ahead { " on turn {outlook.shown.turn}" } else { "" }

  <p class="stores">"In store{when}: {wording.stores(district).join(", ")}"</p>
}

// Today's sail may be gone by the turn that's in view.
view Sail(id: Int, today: Spot) {
  if session.game.sky.at(today)?.has_sail == true {
    <p class="sail">
      if outlook.future.throws(id, looking.turn_in_view).first() is some((turn, _)) {
        "It has a sail today, which a throw uses up on turn {turn}."
      } else {
        "It has a sail, good for one throw of its raft."
      }
    </p>
  }
}

// Why the district that's being aimed may not be shown on the tile that's pointed at.
view Detours(id: Int) {
  live throws = outlook.future.throws(id, looking.turn_in_view)
  live aimed_turn = looking.in_view.turn

  if not @throws.is_empty() { <p class="caution">{wording.throws(@throws)}</p> }
  if outlook.shown.turn < @aimed_turn {
    <p class="caution">
      "With it you win on turn {outlook.shown.turn}, before turn {@aimed_turn}."
    </p>
  } else if outlook.shown.turn > @aimed_turn {
    <p class="caution">"It's aimed at turn {@aimed_turn}, but with it you no longer win then."</p>
  }
}

view Forecast(line: view(Event)) {
  live turns = min(district_forecast.horizon, outlook.ending.turn - session.game.turn)

  if outlook.events.is_empty() {
    <p class="muted lonely">
      "It lines up with nobody in another band in the next {@turns.with_noun("turn", "turns")}."
    </p>
  } else {
    <ol class="events" aria-label="Turns to come">
      for index, coming in outlook.events key index {
        <li class.storm={coming.happening is :thrown(_)}>line(coming)</li>
      }
    </ol>
  }
  if looking.is_ahead {
    <p class="muted">"Counted from today, turn {session.game.turn}."</p>
  }
}

view Line(coming: Event) {
  <b>"in {coming.in_turns}"</b>" "<span>{wording.happening(coming.happening)}</span>
}

view MoveButtons(district: District, today: Spot) {
  refund = salvage_value(district.kind)

  <div class="row">
    if district.kind != :dock {
      <MoveButton
        id={district.id}
        move={:turn_door(today)}
        label="Turn door (−{door_cost})"
        data-tip="Costs {door_cost.with_noun("coin", "coins")}"
      />
    }
    <MoveButton
      id={district.id}
      move={:salvage(today)}
      label="Salvage (+{refund})"
      data-tip="Gives back {refund.with_noun("coin", "coins")}. Its goods are lost."
    />
    // It stays once there's a sail, so that it keeps the focus and nothing slides under the
    // pointer.
    <MoveButton
      id={district.id}
      move={:hoist_sail(today)}
      label="Hoist sail (−{sail_cost})"
      data-tip="Costs {sail_cost} coins. The storm will throw its raft once, however long it is."
      aria-disabled={session.game.sky.at(today)?.has_sail == true}
    />
  </div>
}

view MoveButton(id: Int, move: Move, label: Str, ...button) {
  <PickingButton id={id} class="small" on.press={_ = session.attempt(move)} ...>
    {label}
  </PickingButton>
}

// An aim stays on its tile, so a turn, a move or a change of view could take the district from
// under it. The card's buttons pick their district, so that the card follows it instead.
//
// They pick on focus, since a key such as `n` can come before the press. They pick again on the
// press, since the mouse may have aimed at the district meanwhile, and not every click gives focus.
view PickingButton(id: Int, on.press, children: view(), ...button) {
  fn pick_and_press() {
    hand.follow(id)
    on.press()
  }

  <button on.focus={hand.follow(id)} on.click={pick_and_press()} ...>children()</button>
}
