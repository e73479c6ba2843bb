// The office from above: a dot for each open case, and the two loops that bring work back.
import ../rules/whereabouts { Mark, Station }
import ../session
import ./piles { center_of, pile_height, pile_width, station_width }

const width = 1000.0
const height = 250.0
const folded_width = 400.0
const folded_height = 650.0
const loop_level = 32.0
const pile_top = 68.0
const ground = pile_top + pile_height + 2.0

// With more dots than this, sliding them all makes the page stutter.
const most_to_slide = 600

// Five piles abreast don't fit a phone, so there the floor is folded into three rows.
const folding_query = "(max-width: 760px)"
var is_folded = Window.matches_media(folding_query)

task follow_window {
  loop {
    await Window.wait_for(["resize"])
    @is_folded = Window.matches_media(folding_query)
  }
}

// How far right and down a station is from its place in the single row.
fn shift_of(station: Station) -> (F64, F64) {
  if not @is_folded { return (0.0, 0.0) }
  match station {
    :requests | :assessments => (0.0, -60.0)
    :post => (-station_width, 140.0)
    :decisions | :appeals => (-3.0 * station_width, 400.0)
  }
}

fn transform_of(station: Station) -> Text {
  (right, down) = shift_of(station)
  "translate({right} {down})"
}

pub view Floor() {
  live reading = session.term.reading(session.week)
  live repeat_share = F64(@reading.repeats) / 900.0
  live repeat_lines: List<Text> = [
    "Evidence expired:",
    @reading.repeats.with_noun("request", "requests"),
    "repeated in the",
    "past quarter",
  ]

  <header>
    <h2>"Everyone who's waiting "<small>"Pick a dot"</small></h2>
    <ul class="legend">
      for mark in Mark.all {
        <li class={mark.name}>
          "{mark.label} "<b>{session.spots.count(spot => spot.mark == mark)}</b>
        </li>
      }
    </ul>
  </header>
  <div class="floor" class.folded={@is_folded} role="group" aria-label="The office floor">
    <svg
      viewBox={
        if @is_folded { "0 0 {folded_width} {folded_height}" } else { "0 0 {width} {height}" }
      }
      class.playing={session.is_playing}
    >
      if @is_folded {
        <Riser share={@repeat_share} lines={@repeat_lines}/>
        <path
          class="onward"
          d="M 197 75 l 6 7 l -6 7 M 293 191 l 7 6 l 7 -6 M 186 382 v 9 h 9 m -9 0 l 14 -14"
        />
      } else {
        <Loop
          tone="repeated"
          from={center_of(:decisions) - 30.0}
          to={center_of(:requests)}
          share={@repeat_share}
          label={@repeat_lines.join(" ")}
        />
      }
      <g transform={transform_of(:appeals)}>
        <Loop
          tone="on_appeal"
          from={center_of(:decisions) + 30.0}
          to={center_of(:appeals)}
          share={F64(@reading.appeals) / 120.0}
          label="{@reading.appeals.with_noun("refusal", "refusals")} came back"
        />
      </g>
      for station in Station.all {
        <g transform={transform_of(station)}><Bay station={station}/></g>
      }
      // The list of all cases opens the same people by keyboard.
      <g aria-hidden="true" class.sliding={session.spots.size <= most_to_slide}>
        for dot in piles.stack(session.spots) {
          (right, down) = shift_of(dot.station)
          <circle
            class="dot {dot.mark.name}"
            role="presentation"
            data-case={dot.id}
            on.click={session.open_case(dot.id)}
            r={dot.radius}
            style.translate="{dot.x + right}px {ground - 2.0 - dot.height + down}px"
          />
        }
      </g>
    </svg>
  </div>
}

view Bay(station: Station) {
  live count = session.spots.count(spot => spot.station == station)
  live left = center_of(station) - pile_width / 2.0 - 4.0

  <rect
    class="bay"
    x={@left}
    y={pile_top - 4.0}
    width={pile_width + 8.0}
    height={pile_height + 8.0}
    rx="6"
  />
  <text class="name" x={@left} y={ground + 23.0}>{station.label}</text>
  <text class="count" x={@left + pile_width + 8.0} y={ground + 23.0}>
    {@count.with_noun("case", "cases")}
  </text>
  if not @is_folded and Int(station) < Int(Station.decisions) {
    <path class="onward" d="M {@left + pile_width + 15.0} 135 l 6 7 l -6 7"/>
  }
}

// A pipe from the top of one pile to the top of another.
view Loop(tone: HtmlName, from: F64, to: F64, share: F64, label: Str) {
  live bend = if to > from { 16.0 } else { -16.0 }
  live tip = pile_top - 6.0
  live route = "M {from} {@tip} V {loop_level + 16.0} q 0 -16 {@bend} -16 H {to - @bend} q {@bend} 0 {@bend} 16 V {@tip - 10.0}"

  <Pipe tone={tone} share={share} route={@route} tip={(to, @tip)} arrow_length={11.0}>
    <text x={(from + to) / 2.0} y="17">{label}</text>
  </Pipe>
}

// On the folded floor, expired evidence goes straight up from Decisions to Requests.
view Riser(share: F64, lines: List<Text>) {
  <Pipe
    tone="repeated"
    share={share}
    route="M 30 462 V 204"
    tip={(30.0, 194.0)}
    arrow_length={-11.0}
  >
    for index, line in lines key index {
      <text class="beside" x="48" y={260 + 20 * index}>{line}</text>
    }
  </Pipe>
}

// It's at its thickest when `share` is 1. Its arrow points down, or up if the length is negative.
view Pipe(
  tone: HtmlName,
  share: F64,
  route: Str,
  tip: (F64, F64),
  arrow_length: F64,
  children: view(),
) {
  live thickness = 1.5 + 13.0 * min(share, 1.0)
  live wing = @thickness / 2.0 + 5.0

  <g class="loop {tone}" class.idle={share == 0.0}>
    <path class="pipe" d={route} style.stroke-width="{@thickness}px"/>
    <path class="drift" d={route} style.stroke-width="{@thickness / 3.0}px"/>
    <path class="arrow" d="M {tip.0} {tip.1} l {-@wing} {-arrow_length} h {2.0 * @wing} z"/>
    children()
  </g>
}
