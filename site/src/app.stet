import ./valley/lookout { Lookout }

view Page() {
  <div class="game dark">
    <header><h1>"Flashlights Across the Valley"</h1></header>
    <main><Lookout/></main>
  </div>
}
