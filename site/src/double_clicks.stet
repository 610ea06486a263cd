// Tells when a press is stray: the second half of a double click, which has landed on something
// that the first half uncovered.
import browser
import ./controls { kind_of, target_of }

const double_tap = 500ms

type Press { target: Element, x: F64, y: F64, at: MonotonicTime }

// The latest press that counted, and whether a stray one has come since.
var aimed: Press? = none
pub var is_stray = false

pub fn note_press(target: Element, event: MouseEvent) {
  @is_stray = event.detail > 1 and @aimed is some(first) and first.has_uncovered(target)
  if @is_stray { return }
  @aimed = Press { target, x: event.client_x, y: event.client_y, at: Clock.monotonic() }
}

pub fn is_stray_click(event: MouseEvent) -> Bool { @is_stray and event.detail > 1 }

// A touch has no count of clicks, so this goes by the time and the place.
pub fn is_stray_touch(target: Element) -> Bool {
  first = @aimed else return false
  Clock.monotonic() - first.at < double_tap
    and first.has_uncovered(target)
    and first.is_over(target)
}

// Quick taps on two neighbors also count as a double click, but then the first is still in place.
// The page hears no click in a select's list or the date's calendar, so a popup is taken to have
// closed.
fn Press.has_uncovered(self, other: Element) -> Bool {
  not @target.is_same_node(other) and (not @is_over(@target) or kind_of(@target)?.has_popup == true)
}

fn Press.is_over(self, target: Element) -> Bool {
  target.is_same_node(document.element_from_point(@x, @y).map(target_of))
}
