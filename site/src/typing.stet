// Text that's still being typed in a field.
import browser

// The field that has the focus, if leaving it takes its text. A form's fields wait for its button.
pub fn field() -> HTMLInputElement? {
  focused = try document.active_element?.as<HTMLInputElement>()
  if focused.type is "text" | "date" and focused.form is none { focused } else { none }
}

// What the field that has the focus is showing.
pub fn text() -> Text {
  document.active_element?.as<HTMLInputElement>()?.value else ""
}
