import ./map { RanchMap }

view Page() {
  <div class="game">
    <header class="top"><h1>"The Dancing Ground"</h1></header>
    <main class="field"><RanchMap/></main>
  </div>
}
