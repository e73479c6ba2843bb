import ./views/figures { Figures }
import ./views/instructions { Instructions }
import ./views/top_bar { TopBar }

view Page() {
  <TopBar/>
  <main>
    <Figures/>
    <div class="workspace">
      <div></div>
      <Instructions/>
    </div>
  </main>
}
