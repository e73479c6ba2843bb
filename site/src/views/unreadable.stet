// Says which saves can't be read, for as long as they stand in the way of saving.
import icons { Icon }
import ../saving { Saved }

pub view UnreadableSaves() {
  <div class="notices" tabindex="-1">
    for saved in Saved.all {
      if saving.is_unreadable(saved) { <Notice saved={saved}/> }
    }
  </div>
}

view Notice(saved: Saved) {
  <div class="alert warning unreadable" role="alert">
    <Icon name={icons.triangle_alert}/>
    <p id="unreadable-{saved.name}">
      <strong>{saved.problem}</strong>
      " The old save is untouched, since another version of this page may still read it. Starting afresh replaces it with what's on the page."
    </p>
    // The other notice takes this one's place, so a double click mustn't replace both saves.
    <button
      class="small"
      aria-describedby="unreadable-{saved.name}"
      on.click={if event.click_count < 2 { saving.start_afresh(saved) }}
    >
      "Start afresh"
    </button>
  </div>
}
