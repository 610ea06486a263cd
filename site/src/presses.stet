// Sees that a press goes to what it was aimed at, though the page may move under the pointer.
import browser
import ./drag

type Press { target: Element, x: F64, y: F64 }

var aimed: Press? = none
var is_stray = false

// These hear a press before any control does, even in a dialog.
pub fn listen() {
  window.on_mousedown(event => begin(event), capture: true)
  window.on_click(event => finish(event), capture: true)
}

fn begin(event: MouseEvent) {
  target = target_of(event.target?.as<Element>() else return)
  @is_stray = event.detail > 1 and @aimed is some(first) and first.has_uncovered(target)
  if @is_stray {
    drag.cancel()
    return ignore(event)
  }

  @aimed = Press { target, x: event.client_x, y: event.client_y }
}

fn finish(event: MouseEvent) {
  if @is_stray and event.detail > 1 { ignore(event) }
}

// Quick taps on two neighbors also count as a double click, but then the first is still in place.
// The page hears no click in a select's list or the date's calendar, so those are taken to have
// closed.
fn Press.has_uncovered(self, other: Element) -> Bool {
  is_in_place = @target.is_same_node(document.element_from_point(@x, @y).map(target_of))
  not @target.is_same_node(other) and (not is_in_place or @target.matches("select, [type=date]"))
}

// A press on any part of a control is a press on that control.
fn target_of(hit: Element) -> Element {
  hit.closest("button, input, select, label, .track, .strip") else hit
}

fn ignore(event: Event) {
  event.prevent_default()
  event.stop_immediate_propagation()
}
