// Reads the pointer's events as places on the chart.
import browser
import ../rules/pen { Point }
import ./scale { chart_width, picture_height }

pub fn point_of(event: PointerEvent) -> Point { point_at(event, event.x, event.y) }

// A browser gathers each frame's moves into one event. They all count, or a quick stroke would lose
// its bends.
pub fn path_of(event: PointerEvent) -> List<Point> {
  (left, top) = (event.client_x - event.x, event.client_y - event.y)
  path = gathered_moves(event).map(it => point_at(event, it.client_x - left, it.client_y - top))
  path + [point_of(event)]
}

// An old browser doesn't list them, and nor does any for a page that's served by plain http.
fn gathered_moves(event: PointerEvent) -> List<browser.PointerEvent> {
  native(event).get_coalesced_events() catch _ { [] }
}

// Whether the main button is down, or a stylus or a finger is on the screen.
pub fn is_pressed(event: PointerEvent) -> Bool { event.touch or (native(event).buttons & 1) == 1 }

fn native(event: PointerEvent) -> browser.PointerEvent {
  browser.event_of(event.handle)?.as<browser.PointerEvent>() else panic("a handler is running")
}

// The event gives pixels on the screen, and the chart may be drawn at any size.
fn point_at(event: PointerEvent, x: F64, y: F64) -> Point {
  scale.point_at(x * chart_width / event.width, y * picture_height / event.height)
}
