// The account of a finished term, set against the same office left alone.
import ../rules/headline { Headline }
import ../rules/totals { Total }
import ../session
import ./briefing { OfficeMenu, Targets }

fn comparison(yours: Int, alone: Int) -> Text {
  if yours == alone { return "about as long as" }
  "{(yours - alone).abs().with_noun("year", "years")} {if yours < alone { "less" } else { "more" }} than"
}

pub view Ending() {
  live yours = session.term.totals()
  live alone = session.left_alone.totals()

  <section class="panel ending" aria-label="The end of your term" tabindex="-1" autofocus>
    <div>
      <h2>{Headline.of(session.term, session.left_alone).words()}</h2>
      <p class="summary">
        "Between them, {@yours.waits.people.with_commas()} people waited {comparison(Total.years_waited.of(@yours), Total.years_waited.of(@alone))} they would have in the office left alone. That counts the {@yours.waits.open.with_commas()} who are still waiting."
      </p>
      <dl>
        for total in Total.all {
          <div>
            <dt>{total.label}</dt>
            <dd class="yours">{total.text_for(@yours)}</dd>
            <dd class="alone">"Left alone: {total.text_for(@alone)}"</dd>
          </div>
        }
      </dl>
      if @alone.waits.closed() * 3 < @yours.waits.closed() * 2 {
        <p class="caveat">
          "Left alone, the office closes {@alone.waits.closed().with_commas()} cases to your {@yours.waits.closed().with_commas()}, so it has fewer decisions to get wrong."
        </p>
      }
    </div>
    <div class="next">
      <div><Targets/></div>
      <div class="row">
        <button class="primary" on.click={session.take_over(session.scenario)}>"Try again"</button>
        <OfficeMenu/>
      </div>
    </div>
  </section>
}
