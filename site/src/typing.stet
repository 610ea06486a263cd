// Text that's half typed in a field. It's either taken, as when the field is left, or undone by
// Ctrl+Z.
import browser
import widgets/shortcuts

var text_at_focus = ""

pub fn listen() {
  window.on_focusin(_ => @text_at_focus = text(), capture: true)
  window.on_beforeinput(event => keep_to_focus(event), capture: true)
}

// The field that has the focus, if leaving it takes its text. A form's fields wait for its button.
pub fn field() -> HTMLInputElement? {
  input = try focused()
  if input.type is "text" | "date" and input.form is none { input } else { none }
}

// Takes that field's text by leaving it. Returns false if there's no such field.
pub fn take_text() -> Bool {
  input = field() else return false
  input.blur()
  true
}

// This is what Ctrl+Z does in any field that hasn't a rule of its own: it goes back to the text
// that the field had when it got the focus. Returns true if the key mustn't go on to the plan.
pub fn undo_by_default(key: KeyEvent) -> Bool {
  had_own_rule = browser.event_of(key.handle)?.default_prevented == true
  if had_own_rule or not key.in_text_field or not is_undo_or_redo(key) { return false }
  is_half_typed = differs_from(@text_at_focus)
  undo(key, is_half_typed, () => retype(@text_at_focus))
  is_half_typed
}

// A field that knows better what's half typed, and how to put it back, passes its keys to this.
// While something is, neither Undo's key nor Redo's goes on to the plan.
pub fn undo(key: KeyEvent, is_half_typed: Bool, put_back: fn()) {
  if not is_undo_or_redo(key) { return }
  key.prevent_default()
  if not is_half_typed { return }
  key.stop_propagation()
  if not key.shift { put_back() }
}

fn is_undo_or_redo(key: KeyEvent) -> Bool {
  shortcuts.keys_of(key) is some("mod+z" | "mod+shift+z")
}

// The browser's own undo and redo go to whichever field was last typed in, wherever the focus is.
fn keep_to_focus(event: InputEvent) {
  is_focused = event.target?.as<Element>()?.is_same_node(focused()) == true
  if event.input_type.starts_with("history") and not is_focused { event.prevent_default() }
}

// The rest are about whichever field has the focus.

pub fn text() -> Text { focused()?.value else "" }

pub fn differs_from(settled: Str) -> Bool {
  focused() is some(input) and input.value != as_shown(settled)
}

// The text is typed over, so that a var that's tied to it follows.
pub fn retype(settled: Str) {
  select_all()
  _ = document.exec_command(:insert_text, as_shown(settled))
}

pub fn select_all() {
  if focused() is some(input) { input.select() }
}

// Leaves the field and comes straight back, so the caller has to forget what's half typed first.
pub fn refocus() {
  input = focused() else return
  input.blur()
  input.focus()
}

// A link can bring a name with a line break, which a field leaves out.
fn as_shown(settled: Str) -> Text { settled.replace("\n", "").replace("\r", "") }

fn focused() -> HTMLInputElement? { document.active_element?.as<HTMLInputElement>() }
