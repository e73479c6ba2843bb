// What the console has noticed, with a button that acts on it.
import icons { Icon }
import ../rules/advice { advise }
import ../rules/calendar { day }
import ../session

pub view Advisor() {
  live noticed = advise(session.term, session.warnings.size)
  live booked_week = if @noticed.suggestion is some(suggestion) {
    session.term.week_booked_for(suggestion.move)
  } else {
    none
  }

  <aside aria-label="The console's advice" tabindex="-1">
    <Icon name={icons.lightbulb}/>
    <p>{@noticed.text}</p>
    if @noticed.suggestion is some(suggestion) {
      // The next suggestion takes this one's place, so a double click mustn't accept both.
      <button class="small" on.click={if event.click_count < 2 { session.make(suggestion.move) }}>
        {suggestion.label}
      </button>
      if @booked_week is some(week) { <p class="booked">"This is booked for {day(week)}."</p> }
    }
  </aside>
}
