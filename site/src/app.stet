import ./views/figures { Figures }
import ./views/floor { Floor }
import ./views/instructions { Instructions }
import ./views/top_bar { TopBar }

view Page() {
  <TopBar/>
  <main>
    <Figures/>
    <div class="workspace">
      <section class="panel" aria-label="The office"><Floor/></section>
      <Instructions/>
    </div>
  </main>
}
