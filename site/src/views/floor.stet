// The office from above: a dot for each open case, and the two loops that bring work back.
import ../rules/whereabouts { Mark, Station }
import ../session
import ./piles { center_of, pile_height, pile_width }

const width = 1000.0
const height = 250.0
const loop_level = 32.0
const pile_top = 68.0
const ground = pile_top + pile_height + 2.0

// With more dots than this, sliding them all makes the page stutter.
const most_to_slide = 600

pub view Floor() {
  live reading = session.term.reading(session.week)

  <header>
    <h2>"Everyone who's waiting "<small>"Pick a dot"</small></h2>
    <ul class="legend">
      for mark in Mark.all {
        <li class={mark.name}>
          "{mark.label} "<b>{session.spots.count(spot => spot.mark == mark)}</b>
        </li>
      }
    </ul>
  </header>
  <div class="scroller" tabindex="0" role="group" aria-label="The office floor">
    <svg viewBox="0 0 {width} {height}" class.playing={session.is_playing}>
      <Loop
        tone="repeated"
        from={center_of(:decisions) - 30.0}
        to={center_of(:requests)}
        share={F64(@reading.repeats) / 900.0}
        label="Evidence expired: {@reading.repeats.with_noun("request", "requests")} repeated in the past quarter"
      />
      <Loop
        tone="on_appeal"
        from={center_of(:decisions) + 30.0}
        to={center_of(:appeals)}
        share={F64(@reading.appeals) / 120.0}
        label="{@reading.appeals.with_noun("refusal", "refusals")} came back"
      />
      for station in Station.all { <Bay station={station}/> }
      // The list of all cases opens the same people by keyboard.
      <g aria-hidden="true" class.sliding={session.spots.size <= most_to_slide}>
        for dot in piles.stack(session.spots) {
          <circle
            class="dot {dot.mark.name}"
            role="presentation"
            data-case={dot.id}
            on.click={session.open_case(dot.id)}
            r={dot.radius}
            style.translate="{dot.x}px {ground - 2.0 - dot.height}px"
          />
        }
      </g>
    </svg>
  </div>
}

view Bay(station: Station) {
  live count = session.spots.count(spot => spot.station == station)
  live left = center_of(station) - pile_width / 2.0 - 4.0

  <rect
    class="bay"
    x={@left}
    y={pile_top - 4.0}
    width={pile_width + 8.0}
    height={pile_height + 8.0}
    rx="6"
  />
  <text class="name" x={@left} y={ground + 23.0}>{station.label}</text>
  <text class="count" x={@left + pile_width + 8.0} y={ground + 23.0}>
    {@count.with_noun("case", "cases")}
  </text>
  if Int(station) < Int(Station.decisions) {
    <path class="onward" d="M {@left + pile_width + 15.0} 135 l 6 7 l -6 7"/>
  }
}

// A pipe from the top of one pile to the top of another. It's at its thickest when `share` is 1.
view Loop(tone: HtmlName, from: F64, to: F64, share: F64, label: Str) {
  live thickness = 1.5 + 13.0 * min(share, 1.0)
  live bend = if to > from { 16.0 } else { -16.0 }
  live tip = pile_top - 6.0
  live wing = @thickness / 2.0 + 5.0
  live route = "M {from} {@tip} V {loop_level + 16.0} q 0 -16 {@bend} -16 H {to - @bend} q {@bend} 0 {@bend} 16 V {@tip - 10.0}"

  <g class="loop {tone}" class.idle={share == 0.0}>
    <path class="pipe" d={@route} style.stroke-width="{@thickness}px"/>
    <path class="drift" d={@route} style.stroke-width="{@thickness / 3.0}px"/>
    <path class="arrow" d="M {to} {@tip} l {-@wing} -11 h {2.0 * @wing} z"/>
    <text x={(from + to) / 2.0} y="17">{label}</text>
  </g>
}
