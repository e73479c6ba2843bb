// A case's evidence as bars over time. It can be decided only where every row has a bar.
import ../rules/calendar
import ../rules/case_file { Case }
import ../rules/timeline
import ../session

data Scale { first: Int, last: Int }

fn Scale.percent(self, week: Int) -> F64 { 100.0 * F64(week - @first) / F64(@last - @first) }

// A line for something that happens in a week goes through the middle of that week.
fn Scale.middle(self, week: Int) -> F64 { (@percent(week) + @percent(week + 1)) / 2.0 }

pub view EvidenceChart(case: Case) {
  live lanes = timeline.lanes(case, session.coming_timing, session.coming_trays, session.week)
  live latest = @lanes.flat_map(lane => lane.spans).map(span => span.until).max() else session.week
  live scale = Scale { first: case.applied, last: @latest + 1 }

  <div class="chart">
    <div class="axis">
      for week in month_marks(@scale) {
        <span style.left="{@scale.percent(week)}%">{calendar.short_month(week)}</span>
      }
    </div>
    for lane in @lanes key lane.kind {
      <p class="label"><b>{lane.kind.label}</b><small>{lane.status}</small></p>
      <div class="track" data-kind={lane.kind.name}>
        for index, span in lane.spans key index {
          left = @scale.percent(span.from)
          <i
            class={span.stretch.name}
            style.left="{left}%"
            style.width="{@scale.percent(span.until) - left}%"
          ></i>
        }
        for index, decision in case.decisions key index {
          <i class="decided" style.left="{@scale.middle(decision.week)}%"></i>
        }
        if case.is_open() {
          <i class="today" style.left="{@scale.middle(session.week)}%"></i>
        }
      </div>
    }
  </div>
  <ul class="key">
    <li><i class="waiting"></i>"Asked for"</li>
    <li><i class="current"></i>"Current"</li>
    <li><i class="expired"></i>"Expired since"</li>
    if case.is_open() {
      <li><i class="expected_life"></i>"Expected"</li>
      <li><i class="today"></i>"This week"</li>
    }
    if not case.decisions.is_empty() { <li><i class="decided"></i>"Decided"</li> }
  </ul>
}

// Up to four months to name along the top, none of them so late that its name would be cut off.
fn month_marks(scale: Scale) -> List<Int> {
  var weeks = List<Int>()
  for week in scale.first..scale.last {
    if calendar.begins_month(week) and scale.percent(week) < 82.0 { weeks.push(week) }
  }

  weeks.chunks(max(weeks.size.ceil_div(4), 1)).map(months => months[0])
}
