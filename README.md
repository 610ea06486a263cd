# Same Moment Elsewhere

A time zone converter that follows one weekly call through a year, and shows the weeks when clock
changes push it outside someone's day. It runs in the browser, with no server. It's written in Stet,
whose pages are experimental, and has been tried only in Chromium.

    stet run --watch    # serves it at http://127.0.0.1:8080 (needs Node 22.15 or later)
    stet test           # runs the tests (needs Chromium)
    stet prove          # proves the claims
    stet release        # writes the site to site/dist

## Using it

Enter the call's day, time and length, the city it's anchored to, and each person's city, hours and
days. Or start from one of the **Examples**. From the top, the page then shows:

- **How many of the 52 weeks fit everyone.** Pick a week by clicking, dragging or the arrow keys.
- **That week's call on aligned day strips,** with the arithmetic beneath. Drag the call to move it,
  or press Escape to call the drag off.
- **The year band,** with each person's local time, and the weeks when gaps between cities change.
- **The same call under other anchors, and at other times.** A click takes one of them.
- **The city table,** where offsets and daylight saving rules can be edited and cities added.

Changes are saved in the browser, and can be undone until the page is reloaded or another tab changes
the plan. **Copy link** makes a link that holds the plan, for a colleague to open.

## The rules that it keeps

1. Every local time shown for a call is the same instant, to the minute.
2. A time that a clock change skips is flagged. That week has no call, and doesn't count as fitting.
3. A time that happens twice shows both readings. That week counts as fitting only if both do.
4. A call fits only if its whole length fits, even if the clocks change while it goes on.

Where the brief was silent, these were chosen:

- The year is 52 calls from the first, whose date is in 2000 to 2999. A call lasts up to 24 hours.
- A call may end just as someone's hours do. Hours that run past midnight belong to the day on which
  they begin, and hours that end when they begin last 24 hours. Days go by each person's own calendar.
- Picking a city in **Anchored to** keeps the time as it's typed. **Anchor here** keeps the first
  call's instant instead, or the next one's if the first is skipped or repeated.
- A link or an example replaces the call, the people and the rules of their cities, and leaves the
  table's other cities alone. UTC can't be edited, and a city that's in use can't be deleted.
- A city has the same rules in every year, of the form "the last Sunday of March at 02:00", with its
  two changes in different months. So the table knows no history, and can't give Morocco's or
  Israel's rules exactly.

## What's proved

These claims are in site/src/rules, and cover every call of their functions that returns. They take a
city's clock as given, that is, its offset and the instants when its daylight saving begins and ends.

- The start and end worked out for a city are what its clock reads, and lead back to the call's own
  instants (`local_call`).
- A local time gives exactly the instants at which the clock reads it: none if it's skipped, and both,
  in order, if it's repeated (`WallClock.readings_of`).
- A call fits someone just when each of its minutes is inside their hours, on one of their days
  (`Hours.fits` and `Hours.accepts`).
- A week fits just when it has a call and every reading of it fits everyone. Nobody is then kept a
  minute outside their hours (`Series.verdict`).
- The span of the day strips holds the whole call, in each of its readings (`span_of`).
- Moving a call to another clock keeps its length, and keeps the shared call's instant as one of that
  week's readings (`anchored_to`).
- Between two instants, no gap is reported just when every pair of clocks is as far apart as it was
  (`gap_changes`). Choosing the instants, and the sizes that are listed, are only tested.
- A better time is found just when one of those tried fits more weeks, and none of them beats it
  (`better_than`). The trials themselves are only tested.
- A plan always has a person, a true UTC, and a row of the table for each city that it uses (`Plan`).

## What's only tested

- **Turning a rule into dates.** The sample cities are compared with IANA's database (2026f) from 2026
  to 2040, and generated rules with Stet's own time zone library.
- **The helpers in which the claims are worded,** such as a day's weekday and a clock's offset.
- **Everything that's drawn or written.** Page tests read back the times, dates, sums, counts and
  bands, and measure the strips and the chart, against answers worked out by hand.
- **Everything that's done:** typing, dragging, editing cities, undo, saving, two tabs and links.

## The code

site/src/rules has the plain functions and their claims, and site/src/views has the views and their
styles. Between them, planner.stet holds the plan, and year.stet derives the rest from it.

The page uses Stet's look, data_table, undo, icons, dialog, toasts, menus, tooltips, shortcuts and
combobox. It leaves out range_slider, whose range can't run past midnight; tabs, since the views are
meant to be seen together; and sortable, since the order of the people changes no answer.
