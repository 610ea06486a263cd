# Reviews

## 8 January 2027, at a0e1d06

One bug was found. Each input below begins on a first visit, on 1 March 2027, with "Four continents".

### What was tried

The built page was driven in Chromium, with mouse, key and touch events. No other browser was tried.

- 70 made-up plans, opened as links, with moves, picks and cancellations. Their headlines, the starts in
  their 63 calendar files, and 447 copied messages (29 at a clock change) all agreed with a separate
  model that uses Python's zoneinfo. The other 7 plans rightly gave no file.
- Copy times: calls that end at midnight, skipped and repeated times, odd names, another tab's edits, a
  browser that really refuses, an imitated slow one, and 72 people in 36 cities with a 24 h call.
- The browser's own date picker by keyboard, odd times and lengths, first calls in 2000 and 2999, double
  clicks, Escape in a drag, full storage, a cut link, and renaming a city that a move uses.
- Replacing work with a link or an example, and getting it back with Undo.

### Bugs

**1. A click that comes straight after typing can be lost, with no message.** The last closing note
mentioned this, but README.md doesn't.

- Input: in a 1920 × 1080 window, type `03:00` in **At**. Without pressing Enter, click the middle of
  **Cancel the call**.
- Right answer: the time is taken and week 1 is cancelled, as happens if Enter is pressed first.
  README.md says that what's typed is taken "at Enter, or on leaving the field".
- What it did: it took the time, but cancelled nothing. **Copy times** then gave a call on Tue 2 Mar at
  03:00. The page does visibly change at the click, so the loss is easy to miss.

These were lost in the same way, and each worked after Enter:

| Window | Typed | Pressed | What it did |
|-|-|-|-|
| 1920 × 1080 | `03:00` in At | Move the call | moved nothing |
| 1280 × 900 | `03:00` in At | Next week | stayed on week 1 |
| 390 × 800, by touch | `16:00` in At | Next week | stayed on week 1 |
| 1280 × 900 | `22:00` as the start of Maya's hours | Rafael's Tu | left Tuesday among his days |

### For the owner to decide

README.md allows each of these, and each could mislead someone.

1. **Should a cancellation keep its date across a Sunday night?** Set Every to Sunday, and cancel week 43
   (Sun 26 Dec). Press **Anchor here** for Auckland, which makes the call a Monday's, and set Every to
   Sunday again. Now Sun 2 Jan is cancelled, and the call of Sun 26 Dec is on, with no warning.
2. **Should moving a run bring back a cancelled week?** Cancel week 10, choose weeks 6 through 30, and
   press **Take 16:00**. Week 10 has a call again, and nothing says that a cancellation went.
3. **Should picking a reading fix the week, and call it moved?** In the example with a skipped time, pick
   the first reading of week 35. The message says ", moved", though the call is at its usual time. Then
   set At to 03:00, and that week stays at 01:30. A week also stays ", moved" once the usual time has
   been changed to match it.
4. **Should Copy times warn of a move that was typed but not made?** Type `16:00` in New time, and press
   Copy times. It says "Times copied", and the message has 15:00. Text in the call's or a person's
   fields is taken.
5. **Should a past year get a warning?** With a first call on 9 January 2018, the message has São Paulo
   at 17:00, where its clocks read 18:00. The table knows no history, but dates from 2000 are accepted.
6. **Is this how a call that ends at a midnight clock change should read?** Put Maya and the anchor in
   Santiago, on Saturdays at 23:00. Week 27 gives "Sat 4 Sep, 23:00 to Sun 5 Sep, 01:00 (clocks change as
   it ends)" for one hour. The ticket gives only the first date to a call that ends at midnight.
