// A slider for going back through the latest yank.
import ./game
import ./words { seconds_text }

pub view Replay() {
  // It keeps its room while it's hidden, so that the page doesn't jump.
  <label class="replay" class.hidden={game.phase != :judged}>
    <span>"Replay"</span>
    <input
      type="range"
      aria-label="Replay"
      aria-valuetext={seconds_text(game.scene.tick)}
      min="0"
      max={game.last_tick}
      step="1"
      value={game.scene.tick}
      on.input={game.rewind_to(value)}
      on.keydown={if event.key.starts_with("Arrow") { event.stop_propagation() }}
    />
    <b class="moment">{seconds_text(game.scene.tick)}</b>
  </label>
}
