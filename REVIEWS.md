# Reviews

## 8 January 2027, at a0e1d06

One bug was found. Each input below begins on a first visit, on 1 March 2027, with "Four continents".

### What was tried

The built page was driven in Chromium, with mouse, key and touch events. No other browser was tried.

- 70 made-up plans, opened as links, with moves, picks and cancellations. Their headlines, the starts in
  their 63 calendar files, and 447 copied messages (29 at a clock change) all agreed with a separate
  model that uses Python's zoneinfo. The other 7 plans rightly gave no file.
- Copy times: calls that end at midnight, skipped and repeated times, odd names, another tab's edits, a
  browser that really refuses, an imitated slow one, and 72 people in 36 cities with a 24 h call.
- The browser's own date picker by keyboard, odd times and lengths, first calls in 2000 and 2999, double
  clicks, Escape in a drag, full storage, a cut link, and renaming a city that a move uses.
- Replacing work with a link or an example, and getting it back with Undo.

### Bugs

**1. A click that comes straight after typing can be lost, with no message.** The last closing note
mentioned this, but README.md doesn't.

- Input: in a 1920 × 1080 window, type `03:00` in **At**. Without pressing Enter, click the middle of
  **Cancel the call**.
- Right answer: the time is taken and week 1 is cancelled, as happens if Enter is pressed first.
  README.md says that what's typed is taken "at Enter, or on leaving the field".
- What it did: it took the time, but cancelled nothing. **Copy times** then gave a call on Tue 2 Mar at
  03:00. The page does visibly change at the click, so the loss is easy to miss.

These were lost in the same way, and each worked after Enter:

| Window | Typed | Pressed | What it did |
|-|-|-|-|
| 1920 × 1080 | `03:00` in At | Move the call | moved nothing |
| 1280 × 900 | `03:00` in At | Next week | stayed on week 1 |
| 390 × 800, by touch | `16:00` in At | Next week | stayed on week 1 |
| 1280 × 900 | `22:00` as the start of Maya's hours | Rafael's Tu | left Tuesday among his days |

### For the owner to decide

README.md allows each of these, and each could mislead someone.

1. **Should a cancellation keep its date across a Sunday night?** Set Every to Sunday, and cancel week 43
   (Sun 26 Dec). Press **Anchor here** for Auckland, which makes the call a Monday's, and set Every to
   Sunday again. Now Sun 2 Jan is cancelled, and the call of Sun 26 Dec is on, with no warning.
2. **Should moving a run bring back a cancelled week?** Cancel week 10, choose weeks 6 through 30, and
   press **Take 16:00**. Week 10 has a call again, and nothing says that a cancellation went.
3. **Should picking a reading fix the week, and call it moved?** In the example with a skipped time, pick
   the first reading of week 35. The message says ", moved", though the call is at its usual time. Then
   set At to 03:00, and that week stays at 01:30. A week also stays ", moved" once the usual time has
   been changed to match it.
4. **Should Copy times warn of a move that was typed but not made?** Type `16:00` in New time, and press
   Copy times. It says "Times copied", and the message has 15:00. Text in the call's or a person's
   fields is taken.
5. **Should a past year get a warning?** With a first call on 9 January 2018, the message has São Paulo
   at 17:00, where its clocks read 18:00. The table knows no history, but dates from 2000 are accepted.
6. **Is this how a call that ends at a midnight clock change should read?** Put Maya and the anchor in
   Santiago, on Saturdays at 23:00. Week 27 gives "Sat 4 Sep, 23:00 to Sun 5 Sep, 01:00 (clocks change as
   it ends)" for one hour. The ticket gives only the first date to a call that ends at midnight.

## 8 January 2027, a second review, at a93e76d

Two more bugs were found, and the lost click above is still there. Each input below begins on a first
visit, on 1 March 2027, with "Four continents", in a 1280 × 900 window unless it says otherwise.

### What was tried

The release build was driven in Chromium, where the first review didn't look. No other browser was tried.

- 120 made-up plans with made-up cities: odd offsets, shifts of 1 to 180 minutes, clock changes at
  midnight and around New Year, and moved and cancelled weeks. The year bands, the gaps on their cards,
  the anchors' rows and the chart of times all agreed with a separate model. So did the strips' times
  and fits, the arithmetic's results and the offer in 152 weeks, 33 of them skipped or repeated.
- Double clicks on buttons that vanish or scroll away, Ctrl+Z in several kinds of field, 205 edits and
  then Undo, a drag out of the window, and taps and scrolls on the strips.
- Links: one from before weeks could be changed, one with punctuation after it, one opened over each of
  a question and the city editor, and Back and Forward afterwards.
- Text still being typed at Copy link, Download calendar, an example or Remove, by mouse and by touch.
- Blocked storage, a saved plan cut short, odd city names and offsets, lengths typed in five locales,
  and paging through the date picker's months by keyboard. The picker couldn't be reached by mouse.

### Bugs

**1. A double click on "Keep mine" or "Open it" moves the call for the whole year.**

- Input: rename Maya to Mia, and press Enter. Under **Examples**, choose "A few weeks out of step".
  Double-click the middle of **Keep mine** with a mouse.
- Right answer: Tuesdays at 15:00, fitting in 27 of 52 weeks, as after a single click. README.md says
  that "Declining changes nothing".
- What it did: Tuesdays at **07:45**, fitting in 0 of 52 weeks, with no message. That was saved. Undo
  brings 15:00 back, but not after a reload.

It happened with 40 to 350 ms between the clicks, and in windows of 1366 × 768, 1440 × 900 and
1920 × 1080 too, where it gave 08:00 or 08:15. A double tap on a phone did no harm. These went wrong in
the same way:

| Double click on | Right answer | What it did |
|-|-|-|
| **Open it**, for that example | Wednesdays at 16:00 in Berlin | Wednesdays at 10:45 |
| **Open it**, for a link copied before the rename | the link's 15:00 | 10:45, which Copy times then gave |
| **Keep mine**, for that link | 15:00 | 07:45 |
| The year band's **From Tue 6 Apr**, at 1366 × 768 | week 6, at 15:00 | week 6, and every week at 18:30 |

The link's case is the easiest to miss, since a colleague may not know what time was sent.

**2. A link that's opened while an example's question is showing is dropped, with no message.** This is
small, since no work is lost, and a second try works.

- Input: set Minutes to 45, press **Copy link**, and set Minutes to 90. Choose "A few weeks out of step".
  While "Open the example?" is showing, go to the link in that same tab.
- Right answer: it asks "Open the shared call?", as it does over another link's question or the city
  editor. Or else it says that the link wasn't opened.
- What it did: the question closed, the link left the address, and the call stayed at 90 minutes.

### For the owner to decide

1. **Should one click on a strip move every usual call?** README.md speaks only of dragging the call. But
   a click in the middle of Maya's strip sets the whole year to 11:30, with no message. On a phone
   (390 × 800), a still tap far from the call does nothing, but one that slipped by 2 pixels set the year
   to 03:45.
2. **Should Ctrl+Z in a field undo the last edit, as it does elsewhere on the page?** Enter 16:00 in At.
   Type 9 March 2027 in **First call**, and press Enter, Ctrl+Z and Tab. The date stays at 9 March, and
   it's the time that goes back to 15:00. That's the browser's own undo of typing, but the page saves it
   as a new edit. It took back an earlier edit of Tama's hours in the same way.
