// How the term would end under each plan, and if the office carried on.
import fields
import icons { Icon }
import extra/data_table { column }
import ../comparing
import ../drawing
import ../planning
import ../rules/calendar { last_week, month }
import ../rules/measures { Measure }
import ../rules/report { Reports }
import ../rules/targets { Target }
import ../rules/who_pays { margin }
import ../session

const shown: List<Measure> = Target.all.map(target => target.measure)
  + [:still_waiting, :years_waited, :term_repeats, :term_overturned]

// The field and the heading of each column of figures.
const headings: List<(Text, Text)> = shown.map(measure => (measure.name, heading(measure)))
  + [("lose", "People who lose"), ("gain", "People who gain")]

// The words under the table say that the years are for the whole term.
fn heading(measure: Measure) -> Text {
  if measure == :years_waited { "Years waited" } else { measure.label }
}

// `position` is the plan's place in the office's list. "Carry on" has none.
data Row { id: Text, name: Text, position: Int? }
Row is fields.Fields

pub view PlanTable() {
  live rows = [Row { id: "carry-on", name: "Carry on", position: none }]
    + List.filled_by(planning.written.size, position => Row {
      id: "{planning.written[position].id}",
      name: planning.written[position].name,
      position,
    })

  live columns = [column("name", "Plan", sortable: false)] + headings.map(
    ((field, label)) => column(field, label, sortable: false, numeric: true, has_data: false)
  )
  live table = data_table.table(@rows, row => row.id, @columns)

  <div class="compared" aria-busy={comparing.compared is none}>
    <data_table.Table table={@table} label="How each plan ends">
      view cell(row, field) {
        who_pays = comparing.who_pays(row.position)
        match (field, comparing.future(row.position)) {
          ("name", _) => <Name row={row}/>
          (_, none) => "…"
          ("lose", _) => "{who_pays?.lose.with_commas() else "–"}"
          ("gain", _) => "{who_pays?.gain.with_commas() else "–"}"
          (_, some(future)) => <Figure
            measure={Measure.from_name(field) else panic("the other columns are measures")}
            reports={future.reports()}
          />
        }
      }
    </data_table.Table>
    <p class="about">
      "As they'd stand in {month(last_week)}, with the same applicants and post. Years, requests and decisions are for the whole term. People lose if they'd wait at least {margin} weeks longer than under “Carry on”, and gain if at least {margin} weeks less. Pick one to draw it on the charts."
    </p>
    <p id="compared-status" role="status">
      if session.is_playing {
        "Pause to see the figures."
      } else if comparing.compared is none {
        "Working out the figures…"
      }
    </p>
  </div>
}

view Name(row: Row) {
  <button
    class="small name"
    aria-label="Draw {row.name} on the charts"
    aria-pressed={drawing.is_drawn(row.position)}
    on.click={drawing.toggle(row.position)}
  >
    <Icon name={icons.chart_line}/>{row.name}
  </button>
}

view Figure(measure: Measure, reports: Reports) {
  if Target.all.first_where(target => target.measure == measure) is some(target) {
    is_met = target.is_met(reports)
    <span class="score" class.met={is_met}>
      {measure.text_for(reports)}
      <Icon name={if is_met { icons.circle_check } else { icons.circle_x }}/>
      <span class="sr-only">
        if is_met { "(met)" } else { "(not met)" }
      </span>
    </span>
  } else {
    {measure.text_for(reports)}
  }
}
