import widgets/tooltips
import ./applause { Applause }
import ./controls { Controls }
import ./game
import ./help { Help }
import ./hints { Hints }
import ./keys
import ./replay { Replay }
import ./report { Report }
import ./sound { SoundSwitch }
import ./stage { Stage }
import ./tables { Tables }

view Page() {
  <div class="dark game" on.keydown={keys.press(event)}>
    <header>
      <h1>"The Tablecloth Trick"</h1>
      <Tables/>
      <div class="tools"><SoundSwitch/> <Help/></div>
    </header>
    <main>
      <div>
        <div class="stage">
          <Stage/>
          if game.is_won { <Applause/> }
        </div>
        <Replay/>
      </div>
      <aside>
        <hgroup>
          <h2>{game.level.name}</h2>
          <p>{game.level.note}</p>
        </hgroup>
        <Controls/>
        if not game.is_won { <Hints/> }
        <Report/>
      </aside>
    </main>
    <tooltips.Tooltips/>
  </div>
}
