// What the console has noticed, with a button that acts on it.
import icons { Icon }
import ../rules/advice { advise }
import ../session

pub view Advisor() {
  live noticed = advise(session.term, session.warnings.size)

  <aside aria-label="The console's advice" tabindex="-1">
    <Icon name={icons.lightbulb}/>
    <p>{@noticed.text}</p>
    if @noticed.suggestion is some(suggestion) {
      // The next suggestion takes this one's place, so a double click mustn't accept both.
      <button class="small" on.click={if event.click_count < 2 { session.make(suggestion.move) }}>
        {suggestion.label}
      </button>
    }
  </aside>
}
