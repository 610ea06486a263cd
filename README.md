# Same Moment Elsewhere

A time zone converter that follows one weekly call through a year, and shows the weeks when clock
changes push it outside someone's day. Those weeks can be moved or cancelled, and the year taken to a
calendar. It runs in the browser, with no server. It's written in Stet, whose pages are experimental,
and has been tried only in Chromium.

    stet run --watch    # serves it at http://127.0.0.1:8080 (needs Node 22.15 or later)
    stet test           # runs the tests (needs Chromium)
    stet prove          # proves the claims
    stet release        # writes the site to site/dist

## Using it

Enter the call's day, time and length, the city it's anchored to, and each person's city, hours and
days. Or start from one of the **Examples**. From the top, the page then shows:

- **How many of the weeks fit everyone.** Pick a week by clicking, dragging or the arrow keys.
- **That week's call on aligned day strips,** with the arithmetic beneath. Drag the call to move it,
  or press Escape to call the drag off. **Move or cancel** changes that week, or a run from it.
  **Copy times,** beside the date, copies that week's call as a message for a chat.
- **Your changes,** with one line for weeks that were changed alike.
- **The year band,** with each person's local time, and the weeks when gaps between cities change. On a
  narrow screen it scrolls sideways, so that even one week's time can be read.
- **The same call under other anchors, and at other times.** A click takes one of them.
- **The city table,** where offsets and daylight saving rules can be edited and cities added.

What's typed is taken at Enter, or on leaving the field. Changes are saved in the browser, and the last
200 can be undone until the page is reloaded or another tab changes the plan. **Copy link** makes a
link that holds the plan, for a colleague to open. **Download calendar** saves the calls as a file.

## The rules that it keeps

1. Every local time shown for a call is the same instant, to the minute.
2. A time that a clock change skips is flagged. That week has no call, and doesn't count as fitting.
3. A time that happens twice shows both readings. If it's the call's own, that week counts as fitting
   only if both do, or if the one that was picked does. Any other start or end that happens twice says
   which one is meant.
4. A call fits only if its whole length fits, even if the clocks change while it goes on.
5. A miss is given in minutes where it can be, even if the clocks change during the call.
6. What's typed for one person never changes another.
7. An example, or **Restore sample cities**, never replaces someone's work without asking.
8. The calendar has exactly the calls that the page shows, at the same instants, to the minute.
9. Changing some weeks never alters another week's call, and a plan with no changes has just its usual
   calls.
10. Editing the usual time, weekday or anchor never shifts a moved call.
11. A copied message is for the week that's showing, with the latest edits. Copying changes neither the
    plan nor the chosen week, and adds nothing to Undo.
12. The plan changes only by an edit that was aimed at.
13. A control that's pressed does its job once, whatever was being typed.
14. The page says that no quarter hour fits only when none does, in either reading.

### Presses and keys

- On a strip, only a drag moves the call. A press becomes a drag once it has gone **more than 5 pixels**
  sideways, so a click or a tap that slips up to that does nothing. Where a quarter hour is narrower, as
  on a phone, drag further and come back to it.
- If a click closes a question or a menu, or scrolls or shifts the page, the second half of a double
  click does nothing to whatever is now under it.
- A click, a tap or a drag first takes what's being typed, and then acts, as an Undo step of its own. If
  the text removes or disables the control, nothing acts. A **Take** or **Move to** button counts as
  removed if it comes to offer another time.
- In a field, **Ctrl+Z** takes back all that's half typed there. If nothing is, it does what Undo does,
  and Ctrl+Shift+Z what Redo does, except in the city editor, where they leave the plan alone. There, and
  in **Search cities**, half typed means typed since the field got the focus.

### Changing weeks

- A call can be moved, cancelled or put back as usual: in the chosen week, in a run through a later
  week, or in every second week of that run. A new change replaces that week's old one, and is one Undo.
  So moving a run also moves a cancelled week inside it, which then has a call again.
- A move gives a weekday and a time on the anchor's clock, in each usual call's Monday-to-Sunday week.
  It has the usual length, and is judged like any call.
- The page offers the quarter hour of that weekday that fits everyone in all those weeks. It's the
  nearest to the usual time of day, and the earlier on a tie. If there's none, but one would fit with a
  reading picked, it names that time and reading, chosen in the same way. That has no **Take** button:
  move the call there, and pick the reading. Otherwise it says that there's none.
- Picking a reading of a time that happens twice fixes that week as a move does.
- A cancelled week neither fits nor misses, and leaves every total. Gaps are measured at the usual calls.
- A moved call keeps its week, and its date and time on the clock that it was set by. That city counts
  as in use. Dragging a moved call moves only that one.
- Other anchors and times are scored with the changes kept, and taking one gives that score.
- A new **First call** keeps each change in its Monday-to-Sunday week. An edit that leaves a change
  outside the year, or a move over seven days from its usual call, drops it and says how many went. The
  same Undo brings them back.
- Changes are saved, travel in links, and count as work when an example asks. A link or an example
  replaces them.

### The calendar

- **Download calendar** gives an iCalendar file (RFC 5545) with one event, in UTC, for each call that
  isn't cancelled, whether it fits or not. The title has the people's names. The description has each
  person's local date and times, and says whose hours the call misses.
- There's no file while any call is skipped, or happens twice with no reading picked. The page names
  those weeks. Nor is there one if every week is cancelled.
- **Importing again.** One plan always gives the same event ids, in any browser, so a calendar that
  matches events by id won't double them. Any edit to the call, the people, the changes or the rules of
  a city in use makes another plan, and **all** its ids are new. Importing that adds a second set of
  events, and neither updates nor removes the first. So delete the old ones first, which is easiest if
  they were imported into a calendar of their own.

### The message

    Weekly call, 1 h, moved
    Maya and Person 3 (New York): Tue 2 Mar, 18:30–19:30, outside Person 3’s hours
    Imogen (London): Tue 2 Mar, 23:30 to Wed 3 Mar, 00:30, outside Imogen’s hours

- **Copy times** copies plain text, and says that it did, or that the browser wouldn't.
- There's a line for each city where someone lives, in the order of the people. It ends by saying whose
  hours the call misses. A call that runs past midnight has both dates, and one that ends then has one.
- A cancelled week gives one sentence, with the usual call's date in the anchor's city.

Its readers won't see the page, so the message keeps rules 2 and 3 by itself. These were chosen:

- If the call's time is skipped, a sentence says so in place of the cities' lines.
- If it happens twice, a sentence says so, and the lines are given for each reading. Once one is picked,
  only its lines are given, and the week is called moved, as it is on the page.
- A line says in brackets if that city's clocks change during the call or as it ends, and which is meant
  if its start or end happens twice there.
- Pressing the button takes what's still being typed in a field, as leaving it always does. A move that
  was typed but not yet made isn't in the message.
- A line break or another control character in a name, which a link can bring, becomes a space.

### Other decisions

The owner has also decided these:

- A gap that changes and changes back between two calls stays unmarked. A gap's card says which city
  is ahead or behind, or that they're level, both before and after.
- The summary names each start that happens twice on a person's clock, once for each city, with the
  time, the city and that city's date. A click picks that week. Weeks whose own time is flagged
  are left out. The year band doesn't flag these, and they don't change which weeks fit.
- An example asks first, as a link does, unless nothing would be lost: the call and the people are
  still an example's, whichever week it starts in, no week is changed, and no edited city would be
  replaced. **Restore sample cities** asks only if it would overwrite edited cities, and names them.
  Declining changes nothing, not even the chosen week.
- Leaving a city field takes a city whose whole name was typed, whatever its capitals and accents. Of
  several, it takes the one that's offered first, as Enter does. Other text puts the old city back,
  with a message. An emptied field, or Escape, puts it back with none.
- The city editor's Save writes what the editor shows, even over another tab's change.
- A half-made entry is lost at a reload.

Where the brief was silent, these were chosen:

- The year is 52 calls from the first, whose date is in 2000 to 2999. A call lasts up to 24 hours.
- A call that ends just as a clock changes is shown ending at the clock's new time, with a note.
- A call may end just as someone's hours do. Hours that run past midnight belong to the day on which
  they begin, and hours that end when they begin last 24 hours. Days go by each person's own calendar.
- 24:00 can end someone's hours, but can't start them or the call.
- What's half typed for a person is dropped if anyone is removed meanwhile, or if another tab adds,
  renames or replaces anyone. So it is if that tab edits someone who has no name, or a shared one.
- Picking another weekday keeps the first call in its week, from Monday to Sunday.
- Picking a city in **Anchored to** keeps the time as it's typed. **Anchor here** keeps the first
  usual call's instant instead, or the next one's if the first is skipped or repeated. An anchor whose
  first call would fall outside 2000 to 2999 isn't offered.
- Gaps are measured as each usual call starts, or after the change if its time is skipped or repeated.
- A change belongs to its usual call. It keeps its week's number if a new anchor takes that call past a
  Sunday night, and a new **First call** then goes by the usual call's Monday-to-Sunday week.
- The seven days are counted to the minute on the moved call's own clock, so no move is dropped as it's
  made. Editing a city's rules can drop one too. A drag of a moved call stops at the seven days.
- A moved call is dragged within its own day. That forgets a picked reading, as a new move does. A pick
  is ignored while the city's rules don't repeat that time. A cancelled week has nothing to drag.
- The offer's distance is measured within the day, so 23:45 is far from 00:15. A time that happens twice
  is offered only if both readings fit.
- A run is forgotten when another week is chosen, and a day or time that's typed for a move is
  forgotten when the anchor changes.
- A city that's in use only through a move still has its gaps, its row of arithmetic and its anchor row.
- In the calendar, a control character in a name becomes a space, unless it's a tab or a line break.
- The minutes by which a call is early or late are counted on that person's own clock.
- A link that's opened while a question is showing declines that one, and then asks its own.
- A link or an example replaces the call, its changes, the people and the rules of the cities in use,
  and leaves the table's other cities alone. UTC can't be edited, and a city in use can't be deleted.
- A city has the same rules in every year, of the form "the last Sunday of March at 02:00", with its
  two changes in different months. So the table knows no history, and can't give Morocco's or
  Israel's rules exactly. A summer that would end no later than it began never happens.

## What's proved

The proofs cover the working out, from the plan that was entered to the values that the page is given
to draw. They hold for any input on which a function returns. The claims are in site/src/rules, apart
from those in app.stet and copy_times.stet. Start with meaning.stet, which says what a plan means.

A *reading* is an instant at which a clock shows the call's time, so a repeated time has two. Both
*count* until one is picked.

**From the table to a clock**

- A rule gives the date that it names, such as the last Sunday of March, at its time
  (`Rule.local_time_in`). A summer runs from the change forward to the next change back
  (`Zone.summer_of`).
- A city's clock follows its row of the table, from four weeks before the first call until four weeks
  after the last (`clock_in`). The changes listed for it are just those that it makes
  (`WallClock.changes`).
- A local time's date and weekday are those of Stet's own calendar (`date_of`, `weekdays_match_dates`).

**The same instant**

- The usual calls are seven days apart on the anchor's clock, at the same time of day
  (`Series.planned`).
- A usual call has exactly the instants at which the anchor's rules give that time: none if it's
  skipped, and both, in order, if it's repeated (`readings_are_true`, `WallClock.readings_of`).
  A moved call goes by its own city's rules in the same way, and keeps only the picked reading if
  there is one. A cancelled week has none (`starts_are_true`).
- The start and end worked out for a city are what its clock reads at the instants when the call
  starts and ends (`local_call`). A person's year band has the times of day of the starts that count,
  in every week, and marks just the moved ones (`stretches_of`). Its dates are only tested.
- In a week whose call has one reading, a city's start is listed as repeated just when its clock reads
  that time at another instant too. In other weeks none is (`repeated_starts`). That each is listed
  only once, and only where someone lives, is only tested.
- The span of the day strips holds the whole call, in each of its readings (`span_of`). Each of its
  minutes is in the hour that the strip's clock reads then, and is marked just when it's acceptable
  (`Span.hours_on`, `Span.acceptable`).

**What fits**

- A call fits someone just when each of its minutes is inside their hours, on one of their days
  (`Hours.fits`, `Hours.accepts`).
- A week fits just when it has a call and every reading that counts fits each of the plan's people, by
  their own city's rules. The headline counts just those weeks, out of those that aren't cancelled
  (`headline_is_true`). The headline during a drag is worked out in the same way.
- A reason is given just when a call doesn't fit (`miss_of`). "Day off" means that it starts outside
  the hours, on a day that isn't picked. "Too early" counts up to when the hours next open, and "too
  late" from a time when they close. If the clocks don't change during a late call, and it's longer
  than that, cutting just those minutes makes it fit.
- A miss is blamed on the clocks only if they change during the call, and the call doesn't end late.
  Late means after the end of the hours that it starts in, or else of the last ones before it. If the
  clocks jump over a break in someone's hours, those hours count as unbroken (`miss_of`).

**Changed weeks**

- Moving, cancelling or putting back changes no week outside the chosen run (`Plan.change_weeks`).
  Which weeks are in a run, and that they do get cancelled or put back, are only tested.
- Picking a reading, or dragging a moved call, changes just that week (`Plan.pick_reading`,
  `Plan.drag`).
- When some weeks are changed, every other week keeps its call (`other_weeks_keep_their_calls`). A week
  with no change has its usual call (`unchanged_week_is_usual`).
- A move has the weekday and time that were given, in its usual call's Monday-to-Sunday week
  (`time_in_week`). It's never dropped as it's made, and is judged like any call at that time
  (`new_move_is_as_offered`).
- The time that's offered for a move should be the nearest quarter hour that fits in all the chosen
  weeks. Only the search is proved: it passes over no quarter hour, and takes the earlier on a tie
  (`advice_for`). Its check that a time fits in all those weeks, and its measure of nearness, are only
  tested.
- If the search finds nothing even with a reading picked, then each quarter hour has a chosen week in
  which it's skipped, or misses someone's hours in every reading (`nothing_found_means_nothing_fits`).
  Which reading is named, and that the page says "No quarter hour" only then, are only tested.
- A new time, weekday or anchor leaves a moved call at its instant, unless it drops it
  (`moved_call_never_shifts`). Just the moves that are over seven days away are dropped
  (`drop_far_moves`). A new first call keeps just the changes whose weeks are still in the year, each in
  its week (`Plan.start_on`).

**The calendar**

- There's one event for each week's call, with its start and its length, and no other (`events_of`,
  `events_are_true`).
- The calendar is refused just when every week is cancelled, or some week is unsettled: its call is
  skipped, or repeated with no pick. Just those weeks are named (`events_of`, `unsettled_weeks`).
- A long line of the file is cut into pieces within the format's 75 bytes, and loses nothing
  (`pieces_of`). The rest of writing the file is only tested.

**The message**

- Each city where someone lives has just one line, in the order of the people. The line holds just that
  city's people, and lists just those of them whose hours the call misses (`city_lines`).
- Given a week's start, a line has the start and end that its city's rules give, and warns just when
  the call is outside the hours of someone there (`city_lines_are_true`). That the message uses the right
  week's start, and its wording, are only tested.
- Copying neither saves a plan nor chooses a week (`copy_times`). But pressing the button leaves any
  field that's being typed in, and that text is saved as an edit of its own.

**The year, and the other choices**

- A week is marked just when a gap between two cities in use isn't what it was at the usual call
  before. It lists each such pair with its old and new gap, and each clock change in between (`upsets`,
  `gaps_are_true`).
- Each city in use, and UTC, is offered as an anchor if its first call would be in 2000 to 2999. Its row
  shows the year that choosing it gives, changes and all (`alternatives`, `choosing_gives_the_row`,
  `Plan.set_call`). The row keeps the call's length, and the instant of the first usual call that's
  neither skipped nor repeated. There always is such a call (`shared_call`).
- Each bar of the chart has the count that moving the usual call to its time gives
  (`trials_are_true`). A better time is found just when one fits more weeks, and no other beats it
  (`better_than`).

**Plans and links**

- A plan always has a person, a true UTC, and a row of the table for each city that it uses (`Plan`).
- A link gives back the call, its changes, the people and the rules of the cities in use
  (`fragment_of`), assuming that the browser reads JSON as Stet does. Opening it takes those on, and
  leaves other cities alone (`Plan.adopt`).
- An example opens only after a yes, or after a check finds no work to lose (app.stet). A changed week
  always counts as work, and so do edited rules for a city that the example uses (`replaces_work`). That
  an edited call or person counts, and that the check is given the right plans, are only tested.
- The cities that count as edited are just those whose rules differ from the sample's
  (`Plan.cities_unlike`). That Restore asks about them is only tested.

## What's only tested

- **Everything that's drawn or written,** and that planner.stet, year.stet and the views pass the proved
  functions the right values. Page tests compare it with answers worked out by hand. They also read the
  views back on 36 made-up plans, 12 of them with changes, and after random edits, and compare them with
  a plain version that uses Stet's time zone library (reference.tests). That covers the flags and notes
  on skipped and repeated times, and each miss. The wording of a cause, a piece of advice or a line of
  **Your changes** is tried only on fixed examples.
- **The calendar file's text:** its times, titles, descriptions, escapes and ids. Tests read it back with
  a strict reader of their own (ical_reader.tests). No calendar program has been tried. Two plans' ids
  differ as surely as 128 bits of their SHA-256 do.
- **The message's text,** against fixed examples and the plain version, and that it's for the week
  that's showing and leaves Undo alone. A browser that won't copy is only imitated, and one that's slow
  to answer isn't tried.
- **That each edit goes on to drop the far moves,** and the count of what went.
- **Everything that's done:** typing, dragging, editing people and cities, undo, saving, two tabs, and
  copying and opening a link. The browser's own calendar is only imitated. A double click is compared
  with a single one, a press after typing with one after Enter, and Ctrl+Z in each field with Undo. A
  double click in a select's list or in that calendar isn't tried.
- **That the sample cities' rules are the real ones,** against IANA's database (2026f) from 2026 to
  2040.
- **That a call between two days' hours is measured against the nearer,** and never across a day off.
- **That of several equally good times the nearest is offered.**
- **Which closing time a late call is measured from, if the clocks change during it.**
- **The order** of the anchors' rows, and of a week's gaps and causes.

## What's checked at run time

An edit that would delete a city in use, change UTC, name an unknown city or remove the last person
panics, and changes nothing. The page offers no such edit. A link or a saved plan is checked
against `Plan`'s rules as it's read.

## The code

site/src/rules has the plain functions and their claims, and site/src/views has the views and their
styles. Between them, planner.stet holds the plan, and year.stet derives the rest from it.
typing.stet takes half-typed text, or undoes it. presses.stet takes that text before a click,
double_clicks.stet spots a stray second click, and controls.stet says what counts as a control.

The page uses Stet's look, data_table, undo, icons, dialog, toasts, menus, tooltips, shortcuts and
combobox. It leaves out range_slider, whose range can't run past midnight; tabs, since the views are
meant to be seen together; and sortable, since the order of the people changes no answer. **Your
changes** is a list of sentences, so it isn't a data_table.
