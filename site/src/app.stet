import widgets/tooltips
import ./applause { Applause }
import ./controls { Controls }
import ./double_press
import ./game
import ./help { Help }
import ./hints { Hints }
import ./keys
import ./progress
import ./replay { Replay }
import ./report { Report }
import ./rules/score { Progress }
import ./rules/sitting { Sitting }
import ./sound { SoundSwitch }
import ./stage { Stage }
import ./tables { Tables }
import ./yanks { Yanks }

// Sitting.judge records stars, and ends a count, only for a yank that has won. No handler goes
// around it, or counts a yank or a hint, or forgets a yank, anywhere but where it's saved.
claim never uses Storage.set except [
  progress.judge,
  progress.take_hint,
  progress.forget,
  SoundSwitch,
]

claim never uses Progress.record except [Sitting.judge]
claim never uses Progress.count_yank except [Sitting.judge]
claim never uses Progress.count_hint except [Sitting.take_hint]
claim never uses Progress.forget except [Sitting.forget]
claim never uses Sitting.judge except [progress.judge]
claim never uses Sitting.take_hint except [progress.take_hint]
claim never uses Sitting.forget except [progress.forget]

view Page() {
  <div class="dark game" on.keydown={keys.press(event)}>
    <header>
      <h1>"The Tablecloth Trick"</h1>
      <Tables/>
      <div class="tools"><SoundSwitch/> <Help/></div>
    </header>
    <main>
      <div>
        <div class="stage">
          <Stage/>
          if game.is_won { <Applause/> }
        </div>
        <Replay/>
      </div>
      <aside
        on.pointerdown={double_press.note_landing(event)}
        on.mount={double_press.filter_the_panel()}
      >
        <hgroup>
          <h2>{game.level.name}</h2>
          <p>{game.level.note}</p>
        </hgroup>
        <Controls/>
        if not game.is_won { <Hints/> }
        <Report/>
        if not game.attempts.is_empty() { <Yanks/> }
      </aside>
    </main>
    <tooltips.Tooltips/>
  </div>
}
