// The canvas, its pointer and the labels on its bands.
import browser
import icons { Icon }
import ./hand
import ./inspector { scroll_card }
import ./mouse
import ./outlook
import ./picture/layout { Point, is_on_tile, spot_at }
import ./rules/sky { Band, Spot }
import ./scene { animate, current_pose }
import ./session
import ./wording

fn point_under(event: PointerEvent) -> Point {
  Point { x: event.x * layout.width / event.width, y: event.y * layout.height / event.height }
}

// Where the mouse's button was let go. The click that follows is rounded to a whole pixel, which
// may be in the next tile.
var release: Point? = none

// Whether the mouse's last click on a tile only brought the aim there.
var has_only_aimed = false

fn click(event: PointerEvent) {
  point = @release.take() else point_under(event)
  spot = spot_at(point) else return hand.let_go()

  // While a turn is played back, a district may be drawn over a tile that it has already left.
  pose = current_pose()
  drawn = pose.pieces.last_where(it => is_on_tile(point, it.row, it.column))?.district.id
  if session.is_looking_ahead { return click_ahead(event, spot, drawn) }
  if drawn is some(id) and id != session.game.sky.at(spot)?.id { return hand.pick(id) }

  if event.touch { hand.tap(spot) } else { press_with_mouse(spot) }
}

// A new district can change where the others are drawn, and even which turn is shown.
fn click_ahead(event: PointerEvent, spot: Spot, drawn: Int?) {
  if hand.cursor != spot {
    if drawn is some(id) and session.game.sky.find(id) is not none { return hand.pick(id) }
    if event.touch { return hand.aim(spot) }
  }

  // So the second half of a double click could pay for another, on a different tile.
  if event.touch {
    hand.tap(spot)
  } else if event.click_count < 2 or @has_only_aimed {
    press_with_mouse(spot)
  }
}

// Nothing is moored on one tile while the side panel tells of another.
fn press_with_mouse(spot: Spot) {
  // A pen that can't hover loses its aim each time it's lifted, so a pick mustn't hold it up.
  told = if mouse.is_hovering { hand.subject } else { hand.cursor }
  @has_only_aimed = told is not none and told != spot and session.in_view.sky.at(spot) is none
  hand.hover(spot)
  if not @has_only_aimed { hand.press(spot) }
}

// The mouse can't go to the side panel without losing its aim, so its wheel works from here.
fn turn_wheel(event: PointerEvent) {
  if not event.ctrl and scroll_card(event.dy) { event.prevent_default() }
}

fn press_at_cursor() {
  if hand.cursor is some(spot) { hand.press_and_follow(spot) }
}

// The button goes once it's pressed, so the focus needs somewhere to go.
fn come_back() {
  session.come_back()
  Window.focus("board")
}

pub view Board() {
  <div class="board" class.ahead={session.is_looking_ahead}>
    <canvas
      id="board"
      tabindex="0"
      width="1100"
      height="700"
      role="button"
      aria-roledescription="game board"
      aria-label={
        if session.is_looking_ahead {
          wording.later_sky(outlook.shown, outlook.shipments)
        } else {
          wording.sky(session.game.sky)
        }
      }
      on.mount={await animate(element)}
      on.pointermove={if not event.touch { hand.hover(spot_at(point_under(event))) }}
      on.pointerleave={if not event.touch { hand.hover(none) }}
      on.pointerup={@release = if event.touch { none } else { point_under(event) }}
      on.keydown.enter={press_at_cursor()}
      on.keydown.space.prevent={press_at_cursor()}
      on.click={click(event)}
      on.wheel={turn_wheel(event)}
      on.contextmenu.prevent={hand.turn_door()}
    ></canvas>
    <ol class="bands" aria-label="Bands, from north to south">
      for row, band in session.game.sky.bands key row { <BandLabel row={row} band={band}/> }
    </ol>
    <Banner/>
  </div>
}

// The status is there even while it's empty, so that a screen reader hears it fill.
view Banner() {
  <div class="banner">
    <div role="status">
      if session.chosen_turn is some(chosen) {
        <p><strong>"Looking ahead to turn {outlook.shown.turn}"</strong></p>
        <p>{wording.tally(outlook.shown)}</p>
        if wording.close(outlook.shown, chosen) is some(words) { <p class="close">{words}</p> }
      }
    </div>
    if session.is_looking_ahead {
      <button class="small" on.click={come_back()}>"Back to now"</button>
    }
  </div>
}

view BandLabel(row: Int, band: Band) {
  <li
    style.top="{100.0 * layout.place(F64(row), -1.0).y / layout.height}%"
    class.far={not band.is_in_reach}
  >
    <span class="climate">
      <Icon
        name={match band.climate {
          :sunlit => icons.sun
          :sheltered => icons.house
          :clear => icons.telescope
          :squally => icons.cloud_lightning
        }}
      />
      <span>{band.climate.label}</span>
    </span>
    if not band.is_in_reach { <span class="reach">"out of reach"</span> }
    <span class="speed">
      <Icon name={if band.speed > 0 { icons.move_right } else { icons.move_left }}/>
      <span>
        "{band.speed.abs()}"
        <span class="heading">
          if band.speed > 0 { " east" } else { " west" }
        </span>
      </span>
    </span>
  </li>
}
