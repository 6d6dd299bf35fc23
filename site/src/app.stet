import ./stage { Stage }

view Page() {
  <main class="dark game">
    <header><h1>"The Tablecloth Trick"</h1></header>
    <div class="stage"><Stage/></div>
  </main>
}
