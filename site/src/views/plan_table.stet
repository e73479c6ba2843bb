// How the term would end under each plan, and if the office carried on.
import fields
import icons { Icon }
import extra/data_table { column }
import ../planning
import ../rules/calendar { last_week, month }
import ../rules/comparison { Future }
import ../rules/targets { Target }
import ../rules/totals { Total }
import ../rules/who_pays { WhoPays, margin }
import ../session

table Heading     | label: Str             | target: Target? {
  average_wait    | "Average wait"         | :average_wait
  longest_wait    | "Longest wait"         | :longest_wait
  wrongly_refused | "Left wrongly refused" | :wrongly_refused
  still_waiting   | "Still waiting"        | none
  years_waited    | "Years waited"         | none
  repeats         | "Repeated requests"    | none
  overturned      | "Decisions overturned" | none
  lose            | "People who lose"      | none
  gain            | "People who gain"      | none
}

// `position` is the plan's place in the office's list. "Carry on" has none.
data Row { id: Text, name: Text, position: Int? }
Row is fields.Fields

pub view PlanTable() {
  live rows = [Row { id: "carry-on", name: "Carry on", position: none }]
    + List.filled_by(planning.written.size, position => Row {
      id: "{planning.written[position].id}",
      name: planning.written[position].name,
      position,
    })

  live columns = [column("name", "Plan", sortable: false)] + Heading.all.map(
    heading => column(heading.name, heading.label, sortable: false, numeric: true, has_data: false)
  )
  live table = data_table.table(@rows, row => row.id, @columns)

  <div class="compared" aria-busy={planning.compared is none}>
    <data_table.Table table={@table} label="How each plan ends">
      view cell(row, field) {
        match (Heading.from_name(field), planning.future(row.position)) {
          (none, _) => <Name row={row}/>
          (some(_), none) => "…"
          (some(heading), some(future)) => <Figure
            heading={heading}
            future={future}
            who_pays={planning.who_pays(row.position)}
          />
        }
      }
    </data_table.Table>
    <p class="about">
      "As they'd stand in {month(last_week)}, with the same applicants and post. Years, requests and decisions are for the whole term. People lose if they'd wait at least {margin} weeks longer than under “Carry on”, and gain if at least {margin} weeks less. Pick one to draw it on the charts."
    </p>
    <p id="compared-status" role="status">
      if session.is_playing {
        "Pause to see the figures."
      } else if planning.compared is none {
        "Working out the figures…"
      }
    </p>
  </div>
}

view Name(row: Row) {
  <button
    class="small name"
    aria-label="Draw {row.name} on the charts"
    aria-pressed={planning.is_picked(row.position)}
    on.click={planning.toggle_picked(row.position)}
  >
    <Icon name={icons.chart_line}/>{row.name}
  </button>
}

view Figure(heading: Heading, future: Future, who_pays: WhoPays?) {
  if heading.target is some(target) {
    is_met = future.score(target).is_met
    <span class="score" class.met={is_met}>
      {figure(heading, future, who_pays)}
      <Icon name={if is_met { icons.circle_check } else { icons.circle_x }}/>
      <span class="sr-only">
        if is_met { "(met)" } else { "(not met)" }
      </span>
    </span>
  } else {
    {figure(heading, future, who_pays)}
  }
}

fn figure(heading: Heading, future: Future, who_pays: WhoPays?) -> Text {
  match heading {
    :average_wait => future.score(:average_wait).figure
    :longest_wait => future.score(:longest_wait).figure
    :wrongly_refused => future.score(:wrongly_refused).figure
    :still_waiting => future.totals.waits.open.with_commas()
    :years_waited => Total.years_waited.of(future.totals).with_commas()
    :repeats => Total.repeats.of(future.totals).with_commas()
    :overturned => Total.overturned.of(future.totals).with_commas()
    :lose => who_pays?.lose.with_commas() else "–"
    :gain => who_pays?.gain.with_commas() else "–"
  }
}
