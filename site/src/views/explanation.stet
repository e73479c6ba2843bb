// What the made-up office assumes, and the rules that it keeps.
import icons { Icon }
import widgets/dialog
import ../rules/evidence { Kind }
import ../rules/office { looks_a_week }
import ../session

pub view Explanation() {
  var is_open = false

  fn open() {
    session.pause()
    @is_open = true
  }

  <button class="ghost small" on.click={open()}>
    <Icon name={icons.info}/>"How it works"
  </button>
  if @is_open {
    <dialog.Dialog
      class="explanation"
      aria-label="How the office works"
      on.close={@is_open = false}
    >
      <h2 tabindex="-1" autofocus>"How the office works"</h2>
      <p>
        "Each application needs three or four documents and an assessment. They take different times to come, and each one expires: an income statement lasts {Kind.income.life} weeks, and a specialist's report takes {Kind.specialist.usual_weeks} to arrive."
      </p>
      <h3>"Two things make more work"</h3>
      <ul>
        <li>
          <b>"Waiting."</b>
          " Whatever expires is asked for again. That lengthens the trays, so more expires."
        </li>
        <li>
          <b>"Rushing."</b>
          " A quick review refuses more people who qualify. Most of them appeal, and by then they may need fresh evidence. The rest go without. You can look again at up to {looks_a_week} refusals a week yourself, while their evidence is current. “All cases” finds them, as “Refused: can look again”."
        </li>
      </ul>
      <h3>"Whatever you do"</h3>
      <ul>
        <li>"A case is decided only while all of its evidence is current."</li>
        <li>"Nobody is refused because the office let their evidence expire."</li>
        <li>"A wait runs from the first application, through every appeal."</li>
        <li>"Reported waits include the cases that are still open."</li>
      </ul>
      <h3>"Reading the figures"</h3>
      <p>
        "The dashed lines follow the same applicants through the same office with nothing changed. An office that seizes up decides very little, so few of its decisions are overturned. A real office couldn't count the people that it has wrongly refused, but here you can."
      </p>
      <p>"All the people and numbers are made up, and say nothing about any real service."</p>
      <footer>
        <button class="primary" on.click={@is_open = false}>"Back to the office"</button>
      </footer>
    </dialog.Dialog>
  }
}
