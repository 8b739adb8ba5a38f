// The canvas, with its banner and the labels on its bands. press.stet says what a press on it does.
import browser
import icons { Icon }
import ./hand
import ./inspector { scroll_card }
import ./looking
import ./mouse
import ./outlook
import ./picture/layout { spot_at }
import ./press
import ./rules/sky { Band }
import ./scene { animate }
import ./session
import ./wording

// Keeps the aim under the mouse. The board hears for itself when it's scrolled out from under it.
task follow_scrolling {
  loop {
    await Window.wait_for(["scroll"])

    // Moving the focus scrolls the page too, and that mustn't take the aim from the keys.
    if mouse.has_aim and mouse.point_on_board() is some(point) { hand.hover(spot_at(point)) }
  }
}

// The mouse can't go to the card without losing its aim, so its wheel works from here.
fn turn_wheel(event: PointerEvent) {
  if not event.ctrl and scroll_card(event.dy) { event.prevent_default() }
}

// The button goes once it's pressed, so the focus needs somewhere to go.
fn come_back() {
  looking.come_back()
  Window.focus("board")
}

pub view Board() {
  <div class="board" class.ahead={looking.is_ahead}>
    <canvas
      id="board"
      tabindex="0"
      width="1100"
      height="700"
      role="button"
      aria-roledescription="game board"
      aria-label={
        if looking.is_ahead {
          wording.later_sky(outlook.shown, outlook.shipments)
        } else {
          wording.sky(session.game.sky)
        }
      }
      on.mount={await animate(element)}
      on.pointermove={if not event.touch { hand.hover(spot_at(mouse.point_of(event))) }}
      on.pointerleave={if not event.touch { hand.hover(none) }}
      on.pointerup={mouse.note_release(event)}
      on.keydown.enter={press.at_aim()}
      on.keydown.space.prevent={press.at_aim()}
      on.click={press.with_pointer(event)}
      on.wheel={turn_wheel(event)}
      on.contextmenu.prevent={hand.flip_facing()}
    ></canvas>
    <ol class="bands" aria-label="Bands, from north to south">
      for row, band in session.game.sky.bands key row { <BandLabel row={row} band={band}/> }
    </ol>
    <Banner/>
  </div>
}

// The status is there even while it's empty, so that a screen reader hears it fill.
view Banner() {
  <div class="banner">
    <div role="status">
      if looking.chosen_turn is some(chosen) {
        <p><strong>"Looking ahead to turn {outlook.shown.turn}"</strong></p>
        <p>{wording.tally(outlook.shown)}</p>
        if wording.close(outlook.shown, chosen) is some(words) { <p class="close">{words}</p> }
      }
    </div>
    if looking.is_ahead {
      <button class="small" on.click={come_back()}>"Back to now"</button>
    }
  </div>
}

view BandLabel(row: Int, band: Band) {
  <li
    style.top="{100.0 * layout.place(F64(row), -1.0).y / layout.height}%"
    class.far={not band.is_in_reach}
  >
    <span class="climate">
      <Icon
        name={match band.climate {
          :sunlit => icons.sun
          :sheltered => icons.house
          :clear => icons.telescope
          :squally => icons.cloud_lightning
        }}
      />
      <span>{band.climate.label}</span>
    </span>
    if not band.is_in_reach { <span class="reach">"out of reach"</span> }
    <span class="speed">
      <Icon name={if band.speed > 0 { icons.move_right } else { icons.move_left }}/>
      <span>
        "{band.speed.abs()}"
        <span class="heading">
          if band.speed > 0 { " east" } else { " west" }
        </span>
      </span>
    </span>
  </li>
}
