# Same Moment Elsewhere

This page helps colleagues in different countries to plan a weekly call. Their clocks change on
different dates, so a time that suits everyone in March can be too early for someone in April. The page
follows the call through a year, and shows the weeks when it falls outside someone's day. You can move or
cancel those weeks, and then take the year to a calendar, or one week's times to a chat.

## Starting it

The page is written in Stet, and runs in the browser with no server. With Stet and Node 22.15 or later
installed, run this in the project's folder, and open http://127.0.0.1:8080.

    stet run --watch

To put the page on a site, run `stet release`, which writes it to site/dist.

## Planning a call

In this example, Maya in New York has a call with Rafael in São Paulo, Imogen in London and Tama in
Auckland. It's on Tuesdays at 15:00, and is *anchored* to New York, so it keeps that time on New York's
clock all year.

1. **Enter the plan.** Under **Examples**, choose "Four continents", and press **Open it** if the page
   asks. Set **First call** to 2 March 2027, and press Enter. The page says "The call fits everyone in
   27 of 52 weeks".
2. **Find the weeks that miss.** The band under that sentence has a cell for each week, and marks weeks 6
   to 30. Press **Outside Tama’s hours in 25 weeks** to see the first of them, Tuesday 6 April 2027, on a
   day strip for each person. Auckland's clocks have gone back, so Tama has 07:00–08:00, and the call
   "Starts 1 h too early".
3. **Move them.** Under **Move or cancel**, set **From week 6 through** to "Week 30, 21 Sep". The page
   says "Tuesday at 16:00 fits everyone in all 25 weeks." Press **Take 16:00**, and the call fits in all
   52 weeks.
4. **Take the calendar or a message.** **Download calendar** saves all 52 calls as weekly-call.ics.
   **Copy times**, beside the date, copies the week that's showing:

       Weekly call, 1 h, moved
       Maya (New York): Tue 6 Apr, 16:00–17:00
       Rafael (São Paulo): Tue 6 Apr, 17:00–18:00
       Imogen (London): Tue 6 Apr, 21:00–22:00
       Tama (Auckland): Wed 7 Apr, 08:00–09:00

For a call of your own, enter its day, time, length and anchor, and each person's city, hours and days.
You can pick any week on the band by clicking, dragging or the arrow keys, and the arithmetic for that
week is beneath its strips. **Copy link** makes a link that holds the plan, for a colleague to open.

Further down, **Your changes** has one line for weeks that were changed alike. The year band gives each
person's local time, and the weeks when the gaps between cities change. On a narrow screen it scrolls
sideways, so that even one week's time can be read. Next come the same call under other anchors and at
other times, and a click takes one of them. Last is the city table, where you can edit offsets and
daylight saving rules, and add cities.

## How far you can trust it

The main sums are proved for every plan. Each local time follows the city table, and a week counts as
fitting just when the whole call is inside everyone's hours. Changing some weeks leaves the others alone,
and the calendar's list of events has just the plan's calls. How those answers are drawn and worded, the
text of the calendar file and the message, and everything that you type, press or drag are only tested.
So is whether the sample cities' rules are the real ones. [What's proved](#whats-proved) and
[What's only tested](#whats-only-tested) have the detail.

The page has these known limits:

- **One click can be lost, in spite of rule 13 below.** In a window about 1266 to 1280 pixels wide, with
  scrollbars that take up room, the city table's sideways scrollbar can appear only at a press. It then
  covers a button on the table's bottom edge, and that click does nothing.
- A city has the same rules in every year. So the table knows no history, and can't give Morocco's or
  Israel's rules exactly.
- Stet's pages are experimental, and this one has been tried only in Chromium.

## The page's rules

A *usual* call is one that hasn't been moved or cancelled. A *reading* is an instant at which a clock
shows the call's time, so a time that happens twice has two. Both *count* until one is picked.

### Rules that must always hold

1. Every local time shown for a call is the same instant, to the minute.
2. A time that a clock change skips is flagged. That week has no call, and doesn't count as fitting.
3. A time that happens twice shows both readings. If it's the call's own, that week counts as fitting
   only if both do, or if the one that was picked does. Any other start or end that happens twice says
   which one is meant.
4. A call fits only if its whole length fits, even if the clocks change while it goes on.
5. A miss is given in minutes where it can be, even if the clocks change during the call.
6. What's typed for one person never changes another.
7. An example, or **Restore sample cities**, never replaces someone's work without asking.
8. The calendar has exactly the calls that the page shows, at the same instants, to the minute.
9. Changing some weeks never alters another week's call, and a plan with no changes has just its usual
   calls.
10. Editing the usual time, weekday or anchor never shifts a moved call.
11. A copied message is for the week that's showing, with the latest edits. Copying changes neither the
    plan nor the chosen week, and adds nothing to Undo.
12. The plan changes only by an edit that was aimed at.
13. A control that's pressed does its job once, whatever was being typed.
14. The page says that no quarter hour fits only when none does, in either reading.

### The call and the people

- The year is 52 calls from the first, whose date is in 2000 to 2999. A call lasts up to 24 hours.
- Picking another weekday keeps the first call in its week, from Monday to Sunday.
- A call may end just as someone's hours do. Hours that run past midnight belong to the day on which
  they begin, and hours that end when they begin last 24 hours. Days go by each person's own calendar.
- 24:00 can end someone's hours, but can't start them or the call.
- The minutes by which a call is early or late are counted on that person's own clock.

### Clock changes and gaps

- A call that ends just as a clock changes is shown ending at the clock's new time, with a note.
- The summary names each start that happens twice on a person's clock, once for each city, with the
  time, the city and that city's date. A click picks that week. Weeks whose own time is flagged are left
  out. The year band doesn't flag these starts, and they don't change which weeks fit.
- Gaps are measured as each usual call starts, even in a changed week, or after the clock change if its
  time is skipped or repeated. So a gap that changes and changes back between two calls stays unmarked.
- A gap's card says which city is ahead or behind, or that they're level, both before and after.

### Moving and cancelling weeks

- A call can be moved, cancelled or put back as usual: in the chosen week, in a run through a later
  week, or in every second week of that run. A new change replaces that week's old one, and is one Undo.
  So moving a run also moves a cancelled week inside it, which then has a call again.
- A move gives a weekday and a time on the anchor's clock, in each usual call's Monday-to-Sunday week.
  It has the usual length, and is judged like any call. A cancelled week neither fits nor misses, and
  leaves every total.
- A run is forgotten when another week is chosen, and a day or time that's typed for a move is
  forgotten when the anchor changes.
- The page offers the quarter hour of that weekday that fits everyone in all those weeks, and in both
  readings if it happens twice. It's the nearest to the usual time, and the earlier on a tie. Nearness is
  measured within the day, so 23:45 is far from 00:15.
- If there's no such time, but one would fit with a reading picked, the page names that time and
  reading, chosen in the same way. That has no **Take** button, so move the call there, and then pick
  the reading. Otherwise the page says that there's none.
- Picking a reading fixes that week as a move does. A new move or a drag forgets the pick, and it's
  ignored while the city's rules don't repeat that time.
- A moved call keeps its week, and its date and time on the clock that it was set by. That city counts
  as in use, so it still has its gaps, its row of arithmetic and its row among the anchors.
- A change belongs to its usual call, and keeps its week's number if a new anchor takes that call past a
  Sunday night. A new **First call** keeps each change in its usual call's Monday-to-Sunday week.
- An edit that leaves a change outside the year, or a move over seven days from its usual call, drops it
  and says how many went. The same Undo brings them back. Editing a city's rules can drop a move too.
  The seven days are counted to the minute on the moved call's own clock, so no move is dropped as it's
  made.

### Dragging

- Dragging a usual call along the strips moves all the usual calls. Escape calls the drag off.
- A moved call is dragged alone, within its own day, and stops at seven days from its usual call. A
  cancelled week has nothing to drag.
- Only a drag moves the call. A press on a strip becomes a drag once it has gone more than 5 pixels
  sideways, so a click or a tap that slips up to that does nothing. Where a quarter hour is narrower, as
  on a phone, drag further and come back to it.

### Other anchors and times

- Other anchors and times are scored with the changes kept, and taking one gives that score.
- Picking a city in **Anchored to** keeps the time as it's typed. **Anchor here** keeps the first usual
  call's instant instead, or the next one's if the first is skipped or repeated. An anchor whose first
  call would fall outside 2000 to 2999 isn't offered.

### The city table

- A daylight saving rule has the form "the last Sunday of March at 02:00", and a city's two changes are
  in different months. A summer that would end no later than it began never happens.
- UTC can't be edited, and a city in use can't be deleted.
- The city editor's Save writes what the editor shows, even over another tab's change.
- **Restore sample cities** asks only if it would overwrite edited cities, and names them. Declining
  changes nothing, not even the chosen week.

### Typing and pressing

- What's typed is taken at Enter, or on leaving the field. A move waits until it's made, and a city
  until it's saved. A half-made entry is lost at a reload.
- Leaving a city field takes a city whose whole name was typed, whatever its capitals and accents. Of
  several, it takes the one that's offered first, as Enter does. Other text puts the old city back, with
  a message. An emptied field, or Escape, puts it back with none.
- What's half typed for a person is forgotten if anyone is removed meanwhile, or if another tab adds,
  renames or replaces anyone. It's also forgotten if that tab edits someone who has no name, or a shared
  one.
- A click, a tap or a drag first takes what's being typed, and then acts, as an Undo step of its own. If
  the text removes or disables the control, nothing acts. A **Take** or **Move to** button counts as
  removed if it comes to offer another time.
- If a click closes a question or a menu, or scrolls or shifts the page, the second half of a double
  click does nothing to whatever is now under it.

### Saving and Undo

- The plan is saved in the browser, with its changed weeks. The last 200 edits can be undone, until the
  page is reloaded or another tab changes the plan.
- In a field, Ctrl+Z takes back all that's half typed there. If nothing is, it does what Undo does, and
  Ctrl+Shift+Z what Redo does, except in the city editor, where they leave the plan alone. There, and in
  **Search cities**, half typed means typed since the field got the focus.

### Links and examples

- A link holds the call, its changed weeks, the people and the rules of the cities in use. Opening a
  link or an example replaces those, and leaves the table's other cities alone.
- An example asks first, as a link does, unless nothing would be lost: the call and the people are still
  an example's, whichever week it starts in, no week is changed, and no edited city would be replaced.
  Declining changes nothing, not even the chosen week.
- A link that's opened while a question is showing declines that one, and then asks its own.

### The calendar

- **Download calendar** gives an iCalendar file (RFC 5545) with one event, in UTC, for each call that
  isn't cancelled, whether it fits or not. The title has the people's names. The description has each
  person's local date and times, and says whose hours the call misses. A control character in a name
  becomes a space, unless it's a tab or a line break.
- There's no file while any call is skipped, or happens twice with no reading picked. The page names
  those weeks. Nor is there one if every week is cancelled.
- One plan always gives the same event ids, in any browser, so a calendar that matches events by id won't
  double them if you import it again. Any edit to the call, the people, the changes or the rules of a
  city in use makes another plan, and **all** its ids are new. Importing that adds a second set of
  events, and neither updates nor removes the first. So delete the old ones first, which is easiest if
  they were imported into a calendar of their own.

### The message

- **Copy times** copies plain text, and says that it did, or that the browser wouldn't. A move that was
  typed but not yet made isn't in the message.
- There's a line for each city where someone lives, in the order of the people. It ends by saying whose
  hours the call misses. A call that runs past midnight has both dates, and one that ends then has one:

      Maya and Person 3 (New York): Tue 2 Mar, 18:30–19:30, outside Person 3’s hours
      Imogen (London): Tue 2 Mar, 23:30 to Wed 3 Mar, 00:30, outside Imogen’s hours

- A cancelled week gives one sentence, with the usual call's date in the anchor's city.
- Its readers won't see the page, so the message keeps rules 2 and 3 by itself. If the call's time is
  skipped, a sentence says so in place of the cities' lines. If it happens twice, a sentence says so, and
  the lines are given for each reading. Once one is picked, only its lines are given, and the week is
  called moved, as it is on the page.
- A line says in brackets if that city's clocks change during the call or as it ends, and which is meant
  if its start or end happens twice there.
- A line break or another control character in a name, which a link can bring, becomes a space.

## What's proved

The proofs cover the working out, from the plan that was entered to the values that the page is given
to draw. They hold for any input on which a function returns. The claims are in site/src/rules, apart
from those in app.stet and copy_times.stet. Start with meaning.stet, which says what a plan means.

**From the table to a clock**

- A rule gives the date that it names, such as the last Sunday of March, at its time
  (`Rule.local_time_in`). A summer runs from the change forward to the next change back
  (`Zone.summer_of`).
- A city's clock follows its row of the table, from four weeks before the first call until four weeks
  after the last (`clock_in`). The changes listed for it are just those that it makes
  (`WallClock.changes`).
- A local time's date and weekday are those of Stet's own calendar (`date_of`, `weekdays_match_dates`).

**The same instant**

- The usual calls are seven days apart on the anchor's clock, at the same time of day
  (`Series.planned`).
- A usual call has exactly the instants at which the anchor's rules give that time: none if it's
  skipped, and both, in order, if it's repeated (`readings_are_true`, `WallClock.readings_of`).
  A moved call goes by its own city's rules in the same way, and keeps only the picked reading if
  there is one. A cancelled week has none (`starts_are_true`).
- The start and end worked out for a city are what its clock reads at the instants when the call
  starts and ends (`local_call`). A person's year band has the times of day of the starts that count,
  in every week, and marks just the moved ones (`stretches_of`). Its dates are only tested.
- In a week whose call has one reading, a city's start is listed as repeated just when its clock reads
  that time at another instant too. In other weeks none is (`repeated_starts`). That each is listed
  only once, and only where someone lives, is only tested.
- The span of the day strips holds the whole call, in each of its readings (`span_of`). Each of its
  minutes is in the hour that the strip's clock reads then, and is marked just when it's acceptable
  (`Span.hours_on`, `Span.acceptable`).

**What fits**

- A call fits someone just when each of its minutes is inside their hours, on one of their days
  (`Hours.fits`, `Hours.accepts`).
- A week fits just when it has a call and every reading that counts fits each of the plan's people, by
  their own city's rules. The headline counts just those weeks, out of those that aren't cancelled
  (`headline_is_true`). The headline during a drag is worked out in the same way.
- A reason is given just when a call doesn't fit (`miss_of`). "Day off" means that it starts outside
  the hours, on a day that isn't picked. "Too early" counts up to when the hours next open, and "too
  late" from a time when they close. If the clocks don't change during a late call, and it's longer
  than that, cutting just those minutes makes it fit.
- A miss is blamed on the clocks only if they change during the call, and the call doesn't end late.
  Late means after the end of the hours that it starts in, or else of the last ones before it. If the
  clocks jump over a break in someone's hours, those hours count as unbroken (`miss_of`).

**Changed weeks**

- Moving, cancelling or putting back changes no week outside the chosen run (`Plan.change_weeks`).
  Which weeks are in a run, and that they do get cancelled or put back, are only tested.
- Picking a reading, or dragging a moved call, changes just that week (`Plan.pick_reading`,
  `Plan.drag`).
- When some weeks are changed, every other week keeps its call (`other_weeks_keep_their_calls`). A week
  with no change has its usual call (`unchanged_week_is_usual`).
- A move has the weekday and time that were given, in its usual call's Monday-to-Sunday week
  (`time_in_week`). It's never dropped as it's made, and is judged like any call at that time
  (`new_move_is_as_offered`).
- The time that's offered for a move is the nearest quarter hour that's judged to fit in all the chosen
  weeks, and the earlier on a tie. Only if there's none is one named that needs a reading picked, and
  it's chosen in the same way (`advice_for`). The measure of nearness, and which reading is named, are
  only tested.
- If there's neither, then each quarter hour has a chosen week in which it's skipped, or misses
  someone's hours in every reading (`nothing_found_means_nothing_fits`). The chart's check for a time that
  could ever fit finds one just when there's such advice for a week that isn't cancelled
  (`could_any_week_fit`). That the page says "No quarter hour" or "None of these times ever fits" only
  then is only tested.
- A new time, weekday or anchor leaves a moved call at its instant, unless it drops it
  (`moved_call_never_shifts`). Just the moves that are over seven days away are dropped
  (`drop_far_moves`). A new first call keeps just the changes whose weeks are still in the year, each in
  its week (`Plan.start_on`).

**The calendar**

- There's one event for each week's call, with its start and its length, and no other (`events_of`,
  `events_are_true`).
- The calendar is refused just when every week is cancelled, or some week is unsettled: its call is
  skipped, or repeated with no pick. Just those weeks are named (`events_of`, `unsettled_weeks`).
- A long line of the file is cut into pieces within the format's 75 bytes, and loses nothing
  (`pieces_of`). The rest of writing the file is only tested.

**The message**

- Each city where someone lives has just one line, in the order of the people. The line holds just that
  city's people, and lists just those of them whose hours the call misses (`city_lines`).
- Given a week's start, a line has the start and end that its city's rules give, and warns just when
  the call is outside the hours of someone there (`city_lines_are_true`). That the message uses the right
  week's start, and its wording, are only tested.
- Copying neither saves a plan nor chooses a week (`copy_times`). But pressing the button leaves any
  field that's being typed in, and that text is saved as an edit of its own.

**The year, and the other choices**

- A week is marked just when a gap between two cities in use isn't what it was at the usual call
  before. It lists each such pair with its old and new gap, and each clock change in between (`upsets`,
  `gaps_are_true`).
- Each city in use, and UTC, is offered as an anchor if its first call would be in 2000 to 2999. Its row
  shows the year that choosing it gives, changes and all (`alternatives`, `choosing_gives_the_row`,
  `Plan.set_call`). The row keeps the call's length, and the instant of the first usual call that's
  neither skipped nor repeated. There always is such a call (`shared_call`).
- Each bar of the chart has the count that moving the usual call to its time gives
  (`trials_are_true`). A better time is found just when one fits more weeks, and no other beats it
  (`better_than`).

**Plans and links**

- A plan always has a person, a true UTC, and a row of the table for each city that it uses (`Plan`).
- A link gives back the call, its changes, the people and the rules of the cities in use
  (`fragment_of`), assuming that the browser reads JSON as Stet does. Opening it takes those on, and
  leaves other cities alone (`Plan.adopt`).
- An example opens only after a yes, or after a check finds no work to lose (app.stet). A changed week
  always counts as work, and so do edited rules for a city that the example uses (`replaces_work`). That
  an edited call or person counts, and that the check is given the right plans, are only tested.
- The cities that count as edited are just those whose rules differ from the sample's
  (`Plan.cities_unlike`). That Restore asks about them is only tested.

## What's only tested

- **Everything that's drawn or written,** and that planner.stet, year.stet and the views pass the proved
  functions the right values. Page tests compare it with answers worked out by hand. They also read the
  views back on 36 made-up plans, 12 of them with changes, and after random edits, and compare them with
  a plain version that uses Stet's time zone library (reference.tests). That covers the flags and notes
  on skipped and repeated times, and each miss. The wording of a cause, a piece of advice or a line of
  **Your changes** is tried only on fixed examples.
- **The calendar file's text:** its times, titles, descriptions, escapes and ids. Tests read it back with
  a strict reader of their own (ical_reader.tests). No calendar program has been tried. Two plans' ids
  differ as surely as 128 bits of their SHA-256 do.
- **The message's text,** against fixed examples and the plain version, and that it's for the week
  that's showing and leaves Undo alone. A browser that won't copy is only imitated, and one that's slow
  to answer isn't tried.
- **That each edit goes on to drop the far moves,** and the count of what went.
- **Everything that's done:** typing, dragging, editing people and cities, undo, saving, two tabs, and
  copying and opening a link. The browser's own calendar is only imitated. A double click is compared
  with a single one, a press after typing with one after Enter, and Ctrl+Z in each field with Undo. A
  double click in a select's list or in that calendar isn't tried.
- **That the sample cities' rules are the real ones,** against IANA's database (2026f) from 2026 to
  2040.
- **That a call between two days' hours is measured against the nearer,** and never across a day off.
- **That of several equally good times the nearest is offered.**
- **Which closing time a late call is measured from, if the clocks change during it.**
- **The order** of the anchors' rows, and of a week's gaps and causes.

## What's checked at run time

An edit that would delete a city in use, change UTC, name an unknown city or remove the last person
panics, and changes nothing. The page offers no such edit. A link or a saved plan is checked
against `Plan`'s rules as it's read.

## The code

`stet test` runs the tests, which need Chromium, and `stet prove` proves the claims. The code is in
site/src:

- rules/ has the plain functions and their claims. A plan (plan.stet) gives the usual calls (series.stet),
  then each week's call as it's been changed (schedule.stet), and then whether that fits (verdicts.stet).
  Their proofs are in rules/proofs, and promises.stet says what changing weeks must never do.
- planner.stet holds the plan, and year.stet derives the rest from it. views/ draws it.
- typing.stet takes half-typed text, or undoes it. presses.stet takes that text before a click,
  double_clicks.stet spots a stray second click, and controls.stet says what counts as a control.
- The page tests share views/helpers.tests. meaning.stet, the other spec functions, reference.tests,
  read_back.tests, ical_reader.tests and `plain_advice` repeat the code's work on purpose, so that one
  slip can't change both.

The page uses Stet's look, data_table, undo, icons, dialog, toasts, menus, tooltips, shortcuts and
combobox. It leaves out range_slider, whose range can't run past midnight; tabs, since the views are
meant to be seen together; and sortable, since the order of the people changes no answer. **Your
changes** is a list of sentences, so it isn't a data_table.
