// The canvas, its pointer and the labels on its bands.
import browser
import icons { Icon }
import ./hand
import ./inspector { scroll_card }
import ./picture/layout { Point, is_on_tile, spot_at }
import ./rules/sky { Band, Spot }
import ./scene { animate, current_pose }
import ./session
import ./wording

fn point_under(event: PointerEvent) -> Point {
  Point { x: event.x * layout.width / event.width, y: event.y * layout.height / event.height }
}

fn click(event: PointerEvent) {
  point = point_under(event)
  spot = spot_at(point) else return hand.let_go()

  // While a turn is played back, a district may be drawn over a tile that it has already left.
  pose = current_pose()
  drawn = pose.pieces.last_where(it => is_on_tile(point, it.row, it.column))?.district.id
  if drawn is some(id) and id != session.game.sky.at(spot)?.id { return hand.pick(id) }

  if event.touch { hand.tap(spot) } else { hand.press(spot) }
}

// The mouse can't go to the side panel without losing its aim, so its wheel works from here.
fn turn_wheel(event: PointerEvent) {
  if not event.ctrl and scroll_card(event.dy) { event.prevent_default() }
}

fn press_at_cursor() {
  if hand.cursor is some(spot) { hand.press(spot) }
}

pub view Board() {
  <div class="board">
    <canvas
      id="board"
      tabindex="0"
      width="1100"
      height="700"
      role="button"
      aria-roledescription="game board"
      aria-label={wording.sky(session.game.sky)}
      on.mount={await animate(element)}
      on.pointermove={if not event.touch { hand.aim(spot_at(point_under(event))) }}
      on.pointerleave={if not event.touch { hand.aim(none) }}
      on.keydown.enter={press_at_cursor()}
      on.keydown.space.prevent={press_at_cursor()}
      on.click={click(event)}
      on.wheel={turn_wheel(event)}
      on.contextmenu.prevent={hand.turn_door()}
    ></canvas>
    <ol class="bands" aria-label="Bands, from north to south">
      for row, band in session.game.sky.bands key row { <BandLabel row={row} band={band}/> }
    </ol>
  </div>
}

view BandLabel(row: Int, band: Band) {
  <li
    style.top="{100.0 * layout.place(F64(row), -1.0).y / layout.height}%"
    class.far={not band.is_in_reach}
  >
    <span class="climate">
      <Icon
        name={match band.climate {
          :sunlit => icons.sun
          :sheltered => icons.house
          :clear => icons.telescope
          :squally => icons.cloud_lightning
        }}
      />
      <span>{band.climate.label}</span>
    </span>
    if not band.is_in_reach { <span class="reach">"out of reach"</span> }
    <span class="speed">
      <Icon name={if band.speed > 0 { icons.move_right } else { icons.move_left }}/>
      <span>
        "{band.speed.abs()}"
        <span class="heading">
          if band.speed > 0 { " east" } else { " west" }
        </span>
      </span>
    </span>
  </li>
}
