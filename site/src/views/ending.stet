// The account of a finished term, set against the same office left alone.
import ../rules/headline { Headline }
import ../rules/measures { Period }
import ../session
import ./briefing { OfficeMenu, Targets }

fn comparison(yours: Int, alone: Int) -> Text {
  if yours == alone { return "about as long as" }
  "{(yours - alone).abs().with_noun("year", "years")} {if yours < alone { "less" } else { "more" }} than"
}

pub view Ending() {
  live yours = session.term.reports()
  live alone = session.left_alone.reports()
  live waits = @yours.whole_term.waits
  live waits_alone = @alone.whole_term.waits

  <section class="panel ending" aria-label="The end of your term" tabindex="-1" autofocus>
    <div>
      <h2>{Headline.of(session.term, session.left_alone).words()}</h2>
      <p class="summary">
        "Between them, {@waits.people.with_commas()} people waited {comparison(@waits.rounded_years(), @waits_alone.rounded_years())} they would have in the office left alone. That counts the {@waits.open.with_commas()} who are still waiting."
      </p>
      <dl>
        for measure in Period.whole_term.measures() {
          <div>
            <dt>{measure.label}</dt>
            <dd class="yours">{measure.text_for(@yours)}</dd>
            <dd class="alone">"Left alone: {measure.text_for(@alone)}"</dd>
          </div>
        }
      </dl>
      if @waits_alone.closed() * 3 < @waits.closed() * 2 {
        <p class="caveat">
          "Left alone, the office closes {@waits_alone.closed().with_commas()} cases to your {@waits.closed().with_commas()}, so it has fewer decisions to get wrong."
        </p>
      }
    </div>
    <div class="next">
      <div><Targets/></div>
      <div class="row">
        <button class="primary" on.click={session.take_over(session.scenario)}>"Try again"</button>
        <OfficeMenu/>
      </div>
    </div>
  </section>
}
