// Text that's still being typed in a field.
import browser
import widgets/shortcuts

// This is what Ctrl+Z goes back to, in a field that doesn't show a part of the plan.
pub var text_at_focus = ""

pub fn listen() {
  window.on_focusin(_ => @text_at_focus = text(), capture: true)
  window.on_beforeinput(event => keep_to_focus(event), capture: true)
}

// The browser's own undo and redo go to whichever field was last typed in, wherever the focus is.
fn keep_to_focus(event: InputEvent) {
  is_focused = event.target?.as<Element>()?.is_same_node(focused()) == true
  if event.input_type.starts_with("history") and not is_focused { event.prevent_default() }
}

// The field that has the focus, if leaving it takes its text. A form's fields wait for its button.
pub fn field() -> HTMLInputElement? {
  input = try focused()
  if input.type is "text" | "date" and input.form is none { input } else { none }
}

// What the field that has the focus is showing.
pub fn text() -> Text { focused()?.value else "" }

// Tells a field whether this key takes back what's half typed there. While something is, neither
// Undo's key nor Redo's goes on to the plan.
pub fn takes_back(key: KeyEvent, is_half_typed: Bool) -> Bool {
  if shortcuts.keys_of(key) is not some("mod+z" | "mod+shift+z") { return false }
  key.prevent_default()
  if is_half_typed { key.stop_propagation() }
  is_half_typed and not key.shift
}

// This does the taking back too. The text is typed over, so that a var that's tied to it follows.
pub fn take_back_to(settled: Str, key: KeyEvent) {
  input = focused() else return

  // A link can bring a name with a line break, which a field leaves out.
  shown = settled.replace("\n", "").replace("\r", "")
  if not takes_back(key, input.value != shown) { return }
  input.select()
  _ = document.exec_command(:insert_text, shown)
}

fn focused() -> HTMLInputElement? { document.active_element?.as<HTMLInputElement>() }
