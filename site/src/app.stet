import ./views/figures { Figures }
import ./views/top_bar { TopBar }

view Page() {
  <TopBar/>
  <main>
    <Figures/>
  </main>
}
