import ./rules/case_file

view Page() {
  <main class="flow"><h1>"The Backlog That Feeds Itself"</h1></main>
}
