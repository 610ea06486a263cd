// Sees that a press takes what's being typed, and then goes to what it was aimed at, though the
// page may move under the pointer. One that double_clicks.stet calls stray goes nowhere.
import browser
import ./controls { kind_of, target_in }
import ./double_clicks
import ./drag
import ./typing

// The control whose click is taking a field's text.
var clicked: Element? = none

// These hear a press before any control does, even in a dialog. The page is redrawn after each.
pub fn listen() {
  window.on_mousedown(event => begin(event), capture: true)
  window.on_click(event => finish(event), capture: true)
  document.on_click(event => ignore_if_gone(event), capture: true)
}

// A slider acts as soon as a finger touches it, with no mousedown, and it doesn't take the focus.
pub fn listen_to_slider(slider: Element) {
  slider.on_touchstart(event => touch(slider, event), capture: true, passive: false)
}

fn touch(slider: Element, event: Event) {
  if double_clicks.is_stray_touch(slider) { return ignore(event) }
  _ = typing.take_text()
}

fn begin(event: MouseEvent) {
  target = target_in(event) else return
  double_clicks.note_press(target, event)
  if double_clicks.is_stray {
    drag.cancel()
    return ignore(event)
  }

  // Taking a field's text can move the control from under the pointer, so the focus stays in the
  // field until the click.
  if takes_text_at_click(target) { event.prevent_default() }
}

fn finish(event: MouseEvent) {
  @clicked = none
  if double_clicks.is_stray_click(event) { return ignore(event) }
  target = target_in(event) else return
  if not takes_text_at_click(target) { return }
  @clicked = target
  _ = typing.take_text()
  give_focus(target)
}

// Taking the text may have removed or disabled the control.
fn ignore_if_gone(event: MouseEvent) {
  target = @clicked else return
  if not target.is_connected or target.matches(":disabled") { ignore(event) }
}

// A field's own label doesn't leave it.
fn takes_text_at_click(target: Element) -> Bool {
  field = typing.field() else return false
  kind_of(target)?.acts_at_click == true and not target.contains(field)
}

// The focus goes where the press would have put it, had it not been held in the field.
fn give_focus(target: Element) {
  takes_focus = kind_of(target)?.takes_focus == true
  next = (if takes_focus { some(target) } else { target.closest("[tabindex]") }) else return
  next.focus(focus_visible: false, prevent_scroll: true)
}

fn ignore(event: Event) {
  event.prevent_default()
  event.stop_immediate_propagation()
}
