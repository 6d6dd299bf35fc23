import widgets/tooltips
import ./applause { Applause }
import ./controls { Controls }
import ./game
import ./help { Help }
import ./hints { Hints }
import ./keys
import ./progress
import ./replay { Replay }
import ./report { Report }
import ./rules/score { Progress }
import ./rules/sitting { Sitting }
import ./sound { SoundSwitch }
import ./stage { Stage }
import ./tables { Tables }

// progress.record takes only a sitting that has been won. No handler goes around it, or judges a
// yank anywhere but where its stars are recorded.
claim never uses Storage.set except [progress.record, SoundSwitch]
claim never uses Progress.record except [Sitting.reward]
claim never uses Sitting.judge except [game.judge]

view Page() {
  <div class="dark game" on.keydown={keys.press(event)}>
    <header>
      <h1>"The Tablecloth Trick"</h1>
      <Tables/>
      <div class="tools"><SoundSwitch/> <Help/></div>
    </header>
    <main>
      <div>
        <div class="stage">
          <Stage/>
          if game.is_won { <Applause/> }
        </div>
        <Replay/>
      </div>
      <aside>
        <hgroup>
          <h2>{game.level.name}</h2>
          <p>{game.level.note}</p>
        </hgroup>
        <Controls/>
        if not game.is_won { <Hints/> }
        <Report/>
      </aside>
    </main>
    <tooltips.Tooltips/>
  </div>
}
