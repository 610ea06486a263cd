// The buttons that act on the whole plan.
import icons { Icon }
import widgets/dialog
import widgets/menus
import widgets/toasts
import ../planner
import ../rules/examples { Example }
import ../sharing
import ../wording { replaced_text }
import ../year
import ./download { DownloadButton }

pub view Toolbar() {
  <div class="row toolbar dark">
    <button
      class="ghost icon"
      aria-label="Undo"
      data-tip="Undo"
      disabled={not planner.can_undo}
      on.click={planner.step_back()}
    >
      <Icon name={icons.undo_2}/>
    </button>
    <button
      class="ghost icon"
      aria-label="Redo"
      data-tip="Redo"
      disabled={not planner.can_redo}
      on.click={planner.step_forward()}
    >
      <Icon name={icons.redo_2}/>
    </button>
    <menus.Menu class="ghost">
      view label() { "Examples" <Icon name={icons.chevron_down}/> }
      for example in Example.all {
        <menus.MenuItem on.click={open(example)}>{example.title}</menus.MenuItem>
      }
    </menus.Menu>
    <button class="ghost" on.click={sharing.copy_link()}>
      <Icon name={icons.link}/>"Copy link"
    </button>
    <DownloadButton/>
  </div>
}

// An example opens at a week that goes wrong, since that's what it's there to show.
action open(example: Example) {
  skip if running

  if planner.would_lose_work(example) {
    is_wanted = await dialog.confirm(
      "Open the example?",
      detail: replaced_text(not planner.plan.changes.is_empty()),
      accept: "Open it",
      decline: "Keep mine",
    )
    if not is_wanted { return }
  }

  if planner.has_saved {
    toasts.show("Opened the example. Undo brings back what you had.")
  }

  planner.load_example(example)
  year.show_week(year.verdicts.find(:skipped) else year.verdicts.find(:misses) else 0)
}
