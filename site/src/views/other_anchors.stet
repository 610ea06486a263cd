// Compares the year under each anchor, and lets one be chosen.
import icons { Icon }
import ../planner
import ../rules/anchors { Alternative, alternatives, shared_call }
import ../rules/verdicts { weeks_that_fit }
import ../wording { day_and_month, list_text, time_text }
import ../year
import ./bands { Band, ScaleBand, VerdictCells }

live choices = alternatives(year.previewed, year.schedule)
live most_weeks = @choices.map(choice => weeks_that_fit(choice.verdicts)).max() else 0

live best_cities = @choices
  .filter(choice => weeks_that_fit(choice.verdicts) == @most_weeks)
  .map(choice => choice.call.anchor)

pub view OtherAnchors() {
  <section id="anchors" class="panel" aria-labelledby="anchors-title" tabindex="-1">
    <hgroup>
      <h2 id="anchors-title">"Anchor it elsewhere"</h2>
      shared = year.usual.planned(shared_call(year.usual).0)
      <p>
        if planner.plan.changes.is_empty() {
          "Each row leaves the call of {day_and_month(shared)} where it is, and holds the rest to a different clock."
        } else {
          "Each row holds the usual call to a different clock, as from {day_and_month(shared)}, and keeps your changes."
        }
      </p>
    </hgroup>
    <div>
      <ScaleBand/>
      for choice in @choices key choice.call.anchor { <AnchorBand choice={choice}/> }
    </div>
    <p class="advice">
      <Icon name={icons.lightbulb}/>
      gain = @most_weeks - weeks_that_fit(year.verdicts)
      if year.total == 0 {
        "There are no calls to anchor."
      } else if gain > 0 {
        "Anchored to {list_text(@best_cities, last_word: "or")}, the call would fit everyone in {gain.with_noun("more week", "more weeks")}."
      } else {
        "None of these anchors does better than {planner.plan.call.anchor}."
      }
    </p>
  </section>
}

// This is for the top of the page, from where the comparison is out of sight.
pub view AnchorHint() {
  if @most_weeks > weeks_that_fit(year.verdicts) {
    <button class="link end" on.click={Window.scroll_to("anchors")}>
      "Anchored to {@best_cities[0]}, it would fit in {@most_weeks}"
    </button>
  }
}

view AnchorBand(choice: Alternative) {
  call = choice.call

  <Band
    title={call.anchor}
    detail="{call.weekday().short} {time_text(call.first)}"
    score="{weeks_that_fit(choice.verdicts)} of {year.total}"
  >
    view button() {
      if call.anchor == planner.plan.call.anchor {
        <small class="muted">"Current"</small>
      } else {
        <small>
          <button
            class="link"
            aria-label="Anchor here: {call.anchor}"
            on.click={planner.set_call(call)}
          >
            "Anchor here"
          </button>
        </small>
      }
    }
    <VerdictCells verdicts={choice.verdicts}/>
  </Band>
}
