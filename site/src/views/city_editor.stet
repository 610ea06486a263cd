// The dialog in which a city is added or changed. Nothing reaches the plan until it's saved.
import time
import widgets/dialog
import widgets/toasts
import ../planner
import ../rules/calendar { Weekday }
import ../rules/city_draft { CityDraft, Mistake, RuleDraft }
import ../rules/zones { Ordinal }
import ../typing

pub view CityEditor(initial: CityDraft, on.close) {
  var draft = initial
  var mistake: Mistake? = none

  fn save() {
    (name, zone) = (@draft.name_in(planner.plan), @draft.zone()) catch found {
      @mistake = found
      return
    }

    planner.save_city(name, zone, replaces: @draft.replaces)
    toasts.show("Saved {name}.", kind: :success)
    on.close()
  }

  <dialog.AlertDialog class="editor" aria-labelledby="editor-title" on.close={on.close()}>
    <form
      on.submit={save()}
      on.input={@mistake = none}
      on.keydown={
        // A key never leaves a dialog, so the page can't do this for these fields.
        _ = typing.undo_by_default(event)
      }
    >
      <h2 id="editor-title">
        if initial.replaces is some(name) { "Edit {name}" } else { "New city" }
      </h2>
      <div class="pair">
        <label>"City name" <input autofocus autocomplete="off" value={edit @draft.name}/></label>
        <label>"Offset from UTC" <input autocomplete="off" value={edit @draft.offset}/></label>
      </div>
      <label>
        <input type="checkbox" role="switch" checked={edit @draft.has_daylight}/>
        "Has daylight saving"
      </label>
      if @draft.has_daylight {
        <RuleFields title="Goes forward" rule={edit @draft.starts}/>
        <RuleFields title="Goes back" rule={edit @draft.ends}/>
        <label>
          "Minutes that the clocks move" <input inputmode="numeric" value={edit @draft.shift}/>
        </label>
        <small class="muted">
          "Give the offset without daylight saving, and each time as the local clock reads just before it changes. 24:00 is the end of the day."
        </small>
      }
      if @mistake is some(mistake) { <p class="alert danger" role="alert">{mistake.message}</p> }
      <footer>
        <button type="button" on.click={on.close()}>"Cancel"</button>
        <button class="primary">"Save"</button>
      </footer>
    </form>
  </dialog.AlertDialog>
}

view RuleFields(title: Str, edit rule: RuleDraft) {
  <fieldset>
    <legend>{title}</legend>
    <div class="rule">
      <select aria-label="{title}: week" value={edit @rule.ordinal}>
        for ordinal in Ordinal.all { <option value={ordinal.name}>{ordinal.name}</option> }
      </select>
      <select aria-label="{title}: day" value={edit @rule.weekday}>
        for weekday in Weekday.all { <option value={weekday.name}>{weekday.label}</option> }
      </select>
      "of"
      <select aria-label="{title}: month" value={edit @rule.month}>
        for month in 1..=12 {
          <option value={month}>{time.month_names[month - 1]}</option>
        }
      </select>
      "at"
      <input aria-label="{title}: time" autocomplete="off" value={edit @rule.at}/>
    </div>
  </fieldset>
}
