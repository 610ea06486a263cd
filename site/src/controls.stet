// What counts as a control, and how each kind answers a press.
import browser

// An element is of the first kind that it matches. A kind that doesn't act at the click acts as
// soon as it's pressed, or else belongs to the field that's being typed in, as an option does.
pub table Control | selector: Literal      | acts_at_click: Bool | takes_focus: Bool | has_popup: Bool {
  option          | "button[role=option]"  | false               | true              | false
  button          | "button"               | true                | true              | false
  checkbox        | "input[type=checkbox]" | true                | true              | false
  date            | "input[type=date]"     | false               | true              | true
  input           | "input"                | false               | true              | false
  select          | "select"               | false               | true              | true
  label           | "label"                | true                | false             | false
  band            | ".track"               | true                | false             | false
  strip           | ".strip"               | false               | false             | false
}

const any_control = Control.all.map(kind => "{kind.selector}").join(", ")

pub fn kind_of(target: Element) -> Control? {
  Control.all.first_where(kind => target.matches(kind.selector))
}

// A press on any part of a control is a press on that control.
pub fn target_of(hit: Element) -> Element { hit.closest(any_control) else hit }

pub fn target_in(event: Event) -> Element? { event.target?.as<Element>().map(target_of) }
