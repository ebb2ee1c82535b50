// Tells a press that's meant for the log from the second half of a double click on something else.
import browser
import ./picture/layout { Point }

// The halves of a double click or tap are at most this many milliseconds and pixels apart.
const longest_pause = 500.0
const mouse_reach = 10.0
const finger_reach = 30.0

data Click { place: Point, time: F64 }

// The last press that ended off the log, until one on the log has counted.
var first_half: Click? = none

task listen {
  window.on_pointerup(event => note_lift(event), capture: true)
  await until false
}

fn note_lift(event: browser.PointerEvent) {
  if event.target?.as<Element>()?.id == "log" { return }
  @first_half = Click {
    place: Point(event.client_x, event.client_y),
    time: window.performance.now(),
  }
}

// Returns false for a second half. The first may have closed a dialog, and left the log beneath.
pub fn accept_on_log(event: PointerEvent) -> Bool {
  first = @first_half else return true
  reach = if event.touch or event.pen { finger_reach } else { mouse_reach }
  is_near = first.place.distance_to(Point(event.client_x, event.client_y)) <= reach
  if is_near and event.time_stamp - first.time <= longest_pause { return false }
  @first_half = none
  true
}
