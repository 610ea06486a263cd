import widgets/toasts
import widgets/tooltips
import ./views/call_form { CallForm }
import ./views/day { Day }
import ./views/other_anchors { OtherAnchors }
import ./views/other_times { OtherTimes }
import ./views/people { People }
import ./views/summary { Summary }
import ./views/toolbar { Toolbar }
import ./views/year_band { YearBand }

view Page() {
  <div>
    <header class="masthead">
      <div class="bar">
        <img src="/icon.svg" alt="" width="40" height="40"/>
        <hgroup>
          <h1>"Same Moment Elsewhere"</h1>
          <p>"One weekly call, followed through a year of clock changes."</p>
        </hgroup>
        <Toolbar/>
      </div>
    </header>
    <main>
      <div class="entries">
        <CallForm/>
        <People/>
      </div>
      <div class="results">
        <Summary/>
        <Day/>
        <YearBand/>
        <OtherAnchors/>
        <OtherTimes/>
      </div>
    </main>
    <toasts.ToastList/>
    <tooltips.Tooltips/>
  </div>
}
