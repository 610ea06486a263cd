// Dragging the call along the strips. The page follows the drag, but the plan changes only when
// it's released.
import browser
import ./planner
import ./rules/calendar { Instant, MinuteOfDay }
import ./rules/schedule { MovedCall }
import ./rules/strips { nearest_time }
import ./typing
import ./year

// A press is only a click or a tap until it has gone more than this many pixels sideways.
const max_slip = 5.0

// `minutes_in` is how far into the call it's being held.
type Grip { strip: browser.Element, pointer: Int, pressed_x: F64, minutes_in: Int }

var grip: Grip? = none
pub var time: MinuteOfDay? = none

live shown_change = planner.plan.changes.get(year.week)

// These can take away the strip that's being held, which would then never hear the release, or put
// another call under the pointer. Until the drag begins, they may just be a field's text being
// taken.
task end_when_strips_change {
  restart on planner.plan.people, planner.plan.call.anchor, @shown_change

  if @time is not none { cancel() }
}

pub fn press(pointer: PointerEvent) {
  if pointer.button != 0 or @grip?.strip.is_connected == true { return }
  hit = browser.event_of(pointer.handle)?.target?.as<browser.Element>()
  strip = hit?.closest(".strip") else return
  instant = instant_under(pointer)
  held = year.shown_starts.first_where(start => start <= instant <= start + year.usual.length)
  minutes_in = if held is some(start) { instant - start } else { year.usual.length / 2 }
  @grip = Grip { strip, pointer: pointer.id, pressed_x: pointer.client_x, minutes_in }
}

pub fn move(pointer: PointerEvent) {
  held = @grip else return
  if pointer.id != held.pointer or not held.strip.is_connected or year.is_cancelled { return }
  if @time is none and (pointer.client_x - held.pressed_x).abs() <= max_slip { return }

  // A finger hasn't left the field, as it might only have been scrolling. The call follows it once
  // the text has been taken.
  if typing.take_text() { return }
  follow(instant_under(pointer) - held.minutes_in)
}

pub fn release(pointer: PointerEvent) {
  if @grip?.pointer != pointer.id { return }
  move(pointer)
  if @time is some(released_at) { planner.drag_call(year.week, released_at) }
  cancel()
}

pub fn cancel() { (@grip, @time) = (none, none) }

fn follow(start: Instant) {
  nearest = nearest_time(year.schedule, year.week, start)

  // A moved call stops within seven days of the usual one. Any further and the move would be
  // dropped, and the call would vanish from under the pointer.
  if year.schedule.moved(year.week) is some(moved) {
    dragged = MovedCall { ..moved, move: moved.move.retimed(nearest) }
    if not dragged.is_near(year.usual, year.week) { return }
  }

  @time = nearest
}

fn instant_under(pointer: PointerEvent) -> Instant {
  minutes = pointer.x / pointer.width * F64(year.span.minutes)
  year.span.from + minutes.to_int_clamped(0, year.span.minutes)
}
