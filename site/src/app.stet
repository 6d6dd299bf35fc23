import ./controls { Controls }
import ./drag
import ./game
import ./report { Report }
import ./stage { Stage }

view Page() {
  <div class="dark game" on.keydown.escape={drag.cancel()}>
    <header><h1>"The Tablecloth Trick"</h1></header>
    <main>
      <div class="stage"><Stage/></div>
      <aside>
        <hgroup>
          <h2>{game.level.name}</h2>
          <p>{game.level.note}</p>
        </hgroup>
        <Controls/>
        <Report/>
      </aside>
    </main>
  </div>
}
