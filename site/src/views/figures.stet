// The running figures, each with a chart that sets it against the same office left alone, and
// draws any future that's asked for.
import ../comparing
import ../drawing
import ../rules/calendar { handover, last_week }
import ../rules/measures { Measure, Period, round_up }
import ../rules/report { Report }
import ../rules/term { first_reading }
import ../session

const width = 260.0
const height = 100.0
const plot_left = 32.0
const plot_top = 6.0
const plot_bottom = 84.0

// The week that the pointer or the keys are at, which all the charts show together.
var pointed_week: Int? = none

live shown_week = @pointed_week else session.week

// It's empty if no future is drawn, or while its figures are hidden.
live drawn_readings: List<Report> = if drawing.drawn is some(drawn) {
  comparing.future(drawn.position)?.readings else []
} else {
  []
}

// Returns false if the key isn't one for the charts.
fn point_by_key(key: Str) -> Bool {
  @pointed_week = match key {
    "ArrowLeft" => max(@shown_week - 1, first_reading)
    "ArrowRight" => min(@shown_week + 1, last_week)
    "Home" => first_reading
    "End" => last_week
    "Escape" => none
    else => return false
  }

  true
}

pub view Figures() {
  <section class="figures" aria-label="Figures">
    <div
      class="cards"
      tabindex="0"
      role="group"
      aria-label="Charts. The left and right arrows pick a week."
      on.keydown={
        if not event.alt and not event.meta and point_by_key(event.key) { event.prevent_default() }
      }
      on.blur={@pointed_week = none}
    >
      for measure in Period.past_quarter.measures() { <Figure measure={measure}/> }
    </div>
    <p class="key">
      <span class="yours">"Your office"</span>
      <span class="alone">"The same office, left alone"</span>
      if drawing.drawn is some(drawn) { <span class="planned">"Ahead: {drawn.name}"</span> }
      <span class="change">"You changed something"</span>
      <span class="note">
        "Week of {calendar.day(@shown_week)}. Waits run from the first application, and count everyone still waiting or decided in the past quarter."
      </span>
    </p>
  </section>
}

view Figure(measure: Measure) {
  live yours = session.term.readings.map(report => measure.in_report(report))
  live alone = session.left_alone.readings.map(report => measure.in_report(report))
  live planned = @drawn_readings.map(report => measure.in_report(report))

  <article class="panel" data-measure={measure.name}>
    <h2>{measure.label}</h2>
    <p class="reading">
      <strong>
        if @yours.get(@shown_week - first_reading) is some(figure) {
          {measure.format(figure)}
        } else {
          "–"
        }
      </strong>
      <span>{measure.unit}</span>
      <small>"Left alone: {measure.format(@alone[@shown_week - first_reading])}"</small>
    </p>
    <Chart label={measure.label} yours={@yours} alone={@alone} planned={@planned}/>
    if drawing.drawn is some(drawn) {
      figure = @planned.get((@pointed_week else last_week) - first_reading)
      <p class="ahead">
        <span>{drawn.name}</span>
        if @pointed_week is none { " at the end" }
        ": "<b>{figure.map(found => measure.format(found)) else "…"}</b>" {measure.unit}"
      </p>
    }
  </article>
}

view Chart(label: Str, yours: List<F64>, alone: List<F64>, planned: List<F64>) {
  live top = round_up((yours + alone + planned).max() else 0.0)

  <svg
    viewBox="0 0 {width} {height}"
    role="img"
    aria-label="{label}, week by week"
    on.pointermove={@pointed_week = week_at(event.x * width / event.width)}
    on.pointerleave={@pointed_week = none}
  >
    <rect
      class="before"
      x={plot_left}
      y={plot_top}
      width={x_of(handover) - plot_left}
      height={plot_bottom - plot_top}
    />
    for level in [0, @top] {
      y = y_of(F64(level), @top)
      <line class="grid" x1={plot_left} x2={width} y1={y} y2={y}/>
      <text class="level" x={plot_left - 4.0} y={y + 3.5}>{level.with_commas()}</text>
    }
    for week in [handover, handover + 52] {
      <line class="grid" x1={x_of(week)} x2={x_of(week)} y1={plot_top} y2={plot_bottom + 4.0}/>
      <text class="year" x={x_of(week)} y={height - 2.0}>{calendar.short_month(week)}</text>
    }
    for week in session.term.weeks_changed() {
      <path class="change" d="M {x_of(week).to_fixed(1)} {plot_bottom - 6.0} l 3.5 6 h -7 z"/>
    }
    <polyline class="alone" points={points(alone, @top)}/>
    if not planned.is_empty() {
      <polyline class="planned" points={points(planned, @top, from: session.week)}/>
    }
    <polyline class="yours" points={points(yours, @top)}/>
    if alone.get(@shown_week - first_reading) is some(figure) {
      <circle class="alone" cx={x_of(@shown_week)} cy={y_of(figure, @top)} r="2.5"/>
    }
    if @shown_week > session.week and planned.get(@shown_week - first_reading) is some(figure) {
      <circle class="planned" cx={x_of(@shown_week)} cy={y_of(figure, @top)} r="3"/>
    }
    if yours.get(@shown_week - first_reading) is some(figure) {
      <circle class="yours" cx={x_of(@shown_week)} cy={y_of(figure, @top)} r="3.5"/>
    }
  </svg>
}

// The plot stops short of the right edge, to leave room for the dot.
const week_width = (width - plot_left - 4.0) / F64(last_week - first_reading)

fn x_of(week: Int) -> F64 { plot_left + F64(week - first_reading) * week_width }

fn y_of(figure: F64, top: Int) -> F64 { plot_bottom - figure / F64(top) * (plot_bottom - plot_top) }

fn week_at(x: F64) -> Int {
  first_reading
    + ((x - plot_left) / week_width).round().to_int_clamped(0, last_week - first_reading)
}

fn points(figures: [F64], top: Int, from: Int = first_reading) -> Text {
  var text = ""
  for index, figure in figures[from - first_reading..] {
    text += "{x_of(from + index).to_fixed(1)},{y_of(figure, top).to_fixed(1)} "
  }

  text
}
