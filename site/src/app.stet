import widgets/dialog
import widgets/shortcuts
import widgets/toasts
import widgets/tooltips
import ./drag
import ./planner
import ./presses
import ./typing
import ./views/call_form { CallForm }
import ./views/change_list { ChangeList }
import ./views/city_table { CityTable }
import ./views/copy_times { BrowserCopier, Copier }
import ./views/day { Day }
import ./views/download { DownloadNotice }
import ./views/other_anchors { OtherAnchors }
import ./views/other_times { OtherTimes }
import ./views/people { People }
import ./views/summary { Summary }
import ./views/toolbar { Toolbar }
import ./views/year_band { YearBand }

with Copier = BrowserCopier {}

claim before planner.load_example(example) {
  planner.would_lose_work(example) returned false or dialog.confirm returned true
}

type Shortcut = undo | redo | cancel_drag

const commands = [
  shortcuts.Command { id: Shortcut.undo, label: "Undo", keys: "mod+z" },
  shortcuts.Command { id: Shortcut.redo, label: "Redo", keys: "mod+shift+z" },
  shortcuts.Command { id: Shortcut.cancel_drag, label: "Cancel the drag", keys: "escape" },
]

view Page() {
  var listener = shortcuts.Listener()

  fn press(key: KeyEvent) {
    // A field keeps Ctrl+Z to itself while something is half typed there, and otherwise it's Undo.
    if typing.undo_by_default(key) { return }
    shortcut = @listener.press(KeyEvent { ..key, in_text_field: false }, commands) else return
    match shortcut {
      :undo => planner.step_back()
      :redo => planner.step_forward()
      :cancel_drag => drag.cancel()
    }
  }

  <div
    on.mount={
      presses.listen()
      typing.listen()
    }
    on.keydown={press(event)}
  >
    <header class="masthead">
      <div class="bar">
        <img src="/icon.svg" alt="" width="40" height="40"/>
        <hgroup>
          <h1>"Same Moment Elsewhere"</h1>
          <p>"One weekly call, followed through a year of clock changes."</p>
        </hgroup>
        <Toolbar/>
      </div>
    </header>
    <main>
      <div class="entries">
        <CallForm/>
        <People/>
      </div>
      <div class="results">
        if planner.is_unreadable {
          <p class="alert warning" role="alert">
            "The plan saved in this browser couldn’t be read, so this is an example."
          </p>
        }
        <DownloadNotice/>
        <Summary/>
        <Day/>
        <ChangeList/>
        <YearBand/>
        <OtherAnchors/>
        <OtherTimes/>
        <CityTable/>
      </div>
    </main>
    <dialog.ConfirmDialog/>
    <toasts.ToastList/>
    <tooltips.Tooltips/>
  </div>
}
