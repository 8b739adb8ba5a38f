// All that's remembered of the mouse, and where it is in the picture. A pen counts as a mouse.
import browser
import page
import ./picture/layout { Point, point_in }

// In the window's pixels. The board may come under a mouse that's anywhere on the page.
var place: Point? = none

// A pen that can't hover has no place once it's lifted.
pub live is_hovering = @place is not none

pub fn track(event: PointerEvent) {
  @place = if event.touch { none } else { Point { x: event.client_x, y: event.client_y } }
}

pub fn lose_track() { @place = none }

// Where the mouse is now, even if the board has moved since the mouse last did.
pub fn point_on_board() -> Point? {
  mouse = try @place
  if document.element_from_point(mouse.x, mouse.y)?.id != "board" { return none }
  box = try page.rect("#board")
  point_in(box.width, box.height, mouse.x - box.x, mouse.y - box.y)
}

// Where one of the board's own events happened.
pub fn point_of(event: PointerEvent) -> Point {
  point_in(event.width, event.height, event.x, event.y)
}

// Where the mouse's button was let go. The click that follows is rounded to a whole pixel, which
// may be in the next tile.
var release: Point? = none

pub fn note_release(event: PointerEvent) {
  @release = if event.touch { none } else { point_of(event) }
}

// Where a click or a tap was. A release counts for only one.
pub fn take_point_pressed(event: PointerEvent) -> Point { @release.take() else point_of(event) }

// The arrow keys or a pick take the aim from the mouse, until that's next used.
pub var has_aim = true

pub fn take_aim() { @has_aim = true }

pub fn yield_aim() { @has_aim = false }

// Whether the mouse's last click on a tile only brought the aim there.
pub var has_only_aimed = false

pub fn note_click(only_aimed: Bool) { @has_only_aimed = only_aimed }
