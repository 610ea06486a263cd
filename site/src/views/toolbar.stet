// The buttons that act on the whole plan.
import icons { Icon }
import widgets/menus
import ../planner
import ../rules/examples { Example }
import ../year

pub view Toolbar() {
  <div class="row toolbar dark">
    <button
      class="ghost icon"
      aria-label="Undo"
      data-tip="Undo"
      disabled={not planner.can_undo}
      on.click={planner.step_back()}
    >
      <Icon name={icons.undo_2}/>
    </button>
    <button
      class="ghost icon"
      aria-label="Redo"
      data-tip="Redo"
      disabled={not planner.can_redo}
      on.click={planner.step_forward()}
    >
      <Icon name={icons.redo_2}/>
    </button>
    <menus.Menu class="ghost">
      view label() { "Examples" <Icon name={icons.chevron_down}/> }
      for example in Example.all {
        <menus.MenuItem on.click={open(example)}>{example.title}</menus.MenuItem>
      }
    </menus.Menu>
  </div>
}

// An example opens at a week that goes wrong, since that's what it's there to show.
fn open(example: Example) {
  planner.load_example(example)
  year.show_week(year.verdicts.find(:skipped) else year.verdicts.find(:misses) else 0)
}
