// Where the mouse is, so that its aim can keep under it as the page scrolls.
import browser
import page
import ./hand
import ./picture/layout { Point, spot_at }

// In the window's pixels. The board may come under a mouse that's anywhere on the page.
var place: Point? = none

pub live is_hovering = @place is not none

pub fn track(event: PointerEvent) {
  @place = if event.touch { none } else { Point { x: event.client_x, y: event.client_y } }
}

pub fn lose_track() { @place = none }

// The board hears for itself when it's scrolled out from under the mouse.
task follow_scrolling {
  loop {
    await Window.wait_for(["scroll"])

    // Moving the focus scrolls the page too, and that mustn't take the aim from the keys.
    if not hand.is_steered and point_on_board() is some(point) { hand.hover(spot_at(point)) }
  }
}

fn point_on_board() -> Point? {
  mouse = try @place
  if document.element_from_point(mouse.x, mouse.y)?.id != "board" { return none }
  box = try page.rect("#board")
  Point {
    x: (mouse.x - box.x) * layout.width / box.width,
    y: (mouse.y - box.y) * layout.height / box.height,
  }
}
