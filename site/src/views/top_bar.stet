// The title, the date and the buttons that move time on.
import icons { Icon }
import ../rules/calendar { handover, last_week }
import ../session

pub view TopBar() {
  live is_over = session.term.is_over()

  <header class="top-bar">
    <h1>"The Backlog That Feeds Itself"</h1>
    <div class="clock">
      <strong id="month">{calendar.month(session.week)}</strong>
      <span id="weeks-left">
        if @is_over {
          "Term over"
        } else {
          "{(last_week - session.week).with_noun("week", "weeks")} left"
        }
      </span>
      <progress
        aria-label="Your term"
        max={last_week - handover}
        value={session.week - handover}
      ></progress>
    </div>
    <div class="row controls">
      <button
        class="ghost icon"
        aria-label="Undo"
        data-tip="Undo this week's last change"
        disabled={session.before_last_move is none}
        on.click={session.undo()}
      >
        <Icon name={icons.undo_2}/>
      </button>
      <button
        class="ghost icon"
        aria-label="Back a month"
        data-tip="Go back a month, to try it another way"
        disabled={session.a_month_earlier is none}
        on.click={session.go_back_a_month()}
      >
        <Icon name={icons.step_back}/>
      </button>
      <button class="play" disabled={@is_over} on.click={session.toggle_playing()}>
        if session.is_playing {
          <Icon name={icons.pause}/>"Pause"
        } else {
          <Icon name={icons.play}/>"Play"
        }
      </button>
      <button class="primary" disabled={@is_over} on.click={session.run_month()}>
        <Icon name={icons.step_forward}/>"Run a month"
      </button>
    </div>
  </header>
}
