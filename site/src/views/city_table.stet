// The table of offsets and daylight saving rules, from which every time on the page is worked out.
import fields
import icons { Icon }
import extra/data_table
import widgets/dialog
import ../planner
import ../rules/city_draft { CityDraft }
import ../rules/plan { utc }
import ../rules/zones { Rule, Zone }
import ../wording { hours_and_minutes, length_text, list_text, month_text, offset_text }
import ./city_editor { CityEditor }

data Row { city: Text, offset: Int, shift: Text = "None", starts: Text = "", ends: Text = "" }
pub Row is fields.Fields

var editing: CityDraft? = none

live in_use = planner.plan.cities_in_use()

live rows = planner.plan.cities
  .map((city, zone) => row_of(city, zone))
  .sorted_by(row => (not @in_use.has(row.city), row.offset))

pub view CityTable() {
  live columns = [
    data_table.column("city", "City"),
    data_table.column("offset", "Offset", width: 112, searchable: false),
    data_table.column("shift", "Daylight saving", sortable: false, width: 148),
    data_table.column("starts", "Goes forward", sortable: false, width: 176),
    data_table.column("ends", "Goes back", sortable: false, width: 176),
    data_table.actions_column("Actions", width: 72),
  ]
  live table = data_table.table(@rows, row => row.city, @columns, is_paged: false)

  <section id="cities" class="panel" aria-labelledby="cities-title" tabindex="-1">
    <hgroup>
      <h2 id="cities-title">"City table"</h2>
      <p>
        "Every time on this page comes from these rules. They’re a sample, and governments change them, so check the ones that you rely on."
      </p>
    </hgroup>
    <div class="row">
      <data_table.Search table={@table} label="Search cities"/>
      <button class="ghost end" on.click={restore()}>"Restore sample cities"</button>
      <button on.click={@editing = CityDraft {}}><Icon name={icons.plus}/>"Add a city"</button>
    </div>
    <data_table.Table table={@table} label="Cities" style.max-height="25rem">
      view cell(row, field) {
        match field {
          "city" => <span>
            {row.city} if @in_use.has(row.city) { " " <span class="badge primary">"in use"</span> }
          </span>
          "offset" => "UTC{offset_text(row.offset)}"
          "shift" | "starts" | "ends" => "{@table.cell_text(row, field)}"
          else => if row.city != utc { <div class="buttons"><Buttons city={row.city}/></div> }
        }
      }
    </data_table.Table>
  </section>
  if @editing is some(draft) { <CityEditor initial={draft} on.close={@editing = none}/> }
}

view Buttons(city: Str) {
  <button
    class="ghost icon small"
    aria-label="Edit {city}"
    on.click={@editing = CityDraft.of(city, planner.plan.zone_of(city))}
  >
    <Icon name={icons.pencil}/>
  </button>
  <button
    class="ghost icon small"
    aria-label="Delete {city}"
    disabled={@in_use.has(city)}
    on.click={planner.remove_city(city)}
  >
    <Icon name={icons.trash_2}/>
  </button>
}

action restore() {
  skip if running

  // Another tab may edit a city while the question is open, and then it's asked again.
  var named = List<Text>()
  while planner.edited_cities().any(city => not named.has(city)) {
    named = planner.edited_cities()
    is_wanted = await dialog.confirm(
      "Restore the sample cities?",
      detail: "It replaces your rules for {list_text(named)}.",
      accept: "Restore them",
      decline: "Keep mine",
    )
    if not is_wanted { return }
  }

  planner.restore_sample_cities()
}

fn row_of(city: Str, zone: Zone) -> Row {
  daylight = zone.daylight else return Row { city, offset: zone.standard }
  Row {
    city,
    offset: zone.standard,
    shift: "+{length_text(daylight.shift)}",
    starts: rule_text(daylight.starts),
    ends: rule_text(daylight.ends),
  }
}

fn rule_text(rule: Rule) -> Text {
  "{rule.ordinal.short} {rule.weekday.short} of {month_text(rule.month)}, {hours_and_minutes(rule.at)}"
}
