// Says which saves can't be read, for as long as they stand in the way of saving.
import icons { Icon }
import ../planning
import ../session

table Saved | problem: Str {
  term      | "Your saved term can't be read, so this term isn't being saved."
  plans     | "Your saved plans can't be read, so plans aren't being saved."
}

pub view UnreadableSaves() {
  <div class="notices" tabindex="-1">
    if session.is_save_unreadable { <Notice saved={:term}/> }
    if planning.is_save_unreadable { <Notice saved={:plans}/> }
  </div>
}

view Notice(saved: Saved) {
  fn start_afresh() {
    match saved {
      :term => session.start_afresh()
      :plans => planning.start_afresh()
    }
  }

  <div class="alert warning unreadable" role="alert">
    <Icon name={icons.triangle_alert}/>
    <p id="unreadable-{saved.name}">
      <strong>{saved.problem}</strong>
      " The old save is untouched, since another version of this page may still read it. Starting afresh replaces it with what's on the page."
    </p>
    // The other notice takes this one's place, so a double click mustn't replace both saves.
    <button
      class="small"
      aria-describedby="unreadable-{saved.name}"
      on.click={if event.click_count < 2 { start_afresh() }}
    >
      "Start afresh"
    </button>
  </div>
}
