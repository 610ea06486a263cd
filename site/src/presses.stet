// Sees that a press goes to what it was aimed at, though the page may move under the pointer.
import browser
import ./drag
import ./typing

const double_tap = 500ms

type Press { target: Element, x: F64, y: F64, at: MonotonicTime }

// The latest press that counted, and whether a stray one has come since.
var aimed: Press? = none
var is_stray = false

// The control whose click is taking a field's text.
var clicked: Element? = none

// These hear a press before any control does, even in a dialog. The page is redrawn after each.
pub fn listen() {
  window.on_mousedown(event => begin(event), capture: true)
  window.on_click(event => finish(event), capture: true)
  document.on_click(event => ignore_if_gone(event), capture: true)
}

// A slider acts as soon as a finger touches it, with no mousedown and no count of clicks, and it
// doesn't take the focus.
pub fn listen_to_slider(slider: Element) {
  slider.on_touchstart(event => touch(slider, event), capture: true, passive: false)
}

fn touch(slider: Element, event: Event) {
  if @aimed is some(first) and Clock.monotonic() - first.at < double_tap {
    if first.has_uncovered(slider) and first.is_over(slider) { return ignore(event) }
  }

  if typing.field() is some(field) { field.blur() }
}

fn begin(event: MouseEvent) {
  target = target_in(event) else return
  @is_stray = event.detail > 1 and @aimed is some(first) and first.has_uncovered(target)
  if @is_stray {
    drag.cancel()
    return ignore(event)
  }

  @aimed = Press { target, x: event.client_x, y: event.client_y, at: Clock.monotonic() }

  // Taking a field's text can move the control from under the pointer, so the focus stays in the
  // field until the click.
  if field_to_leave(target) is not none { event.prevent_default() }
}

fn finish(event: MouseEvent) {
  @clicked = none
  if @is_stray and event.detail > 1 { return ignore(event) }
  target = target_in(event) else return
  field = field_to_leave(target) else return
  @clicked = target
  field.blur()
  if target.closest("button, input, [tabindex]") is some(next) {
    next.focus(focus_visible: false, prevent_scroll: true)
  }
}

// Taking the text may have removed or disabled the control.
fn ignore_if_gone(event: MouseEvent) {
  target = @clicked else return
  if not target.is_connected or target.matches(":disabled") { ignore(event) }
}

// This is only for controls that act at the click, as the others act as soon as they're pressed. A
// field's own label and options don't leave it.
fn field_to_leave(target: Element) -> HTMLInputElement? {
  field = try typing.field()
  is_clicked = target.matches("button:not([role=option]), [type=checkbox], label, .track")
  if is_clicked and not target.contains(field) { field } else { none }
}

// Quick taps on two neighbors also count as a double click, but then the first is still in place.
// The page hears no click in a select's list or the date's calendar, so those are taken to have
// closed.
fn Press.has_uncovered(self, other: Element) -> Bool {
  not @target.is_same_node(other)
    and (not @is_over(@target) or @target.matches("select, [type=date]"))
}

fn Press.is_over(self, target: Element) -> Bool {
  target.is_same_node(document.element_from_point(@x, @y).map(target_of))
}

fn target_in(event: Event) -> Element? { event.target?.as<Element>().map(target_of) }

// A press on any part of a control is a press on that control.
fn target_of(hit: Element) -> Element {
  hit.closest("button, input, select, label, .track, .strip") else hit
}

fn ignore(event: Event) {
  event.prevent_default()
  event.stop_immediate_propagation()
}
