// The state of the table that's being played.
import ./cues { cues_in }
import ./draw/picture { Phase }
import ./progress
import ./rules/menu { table_at }
import ./rules/physics { ticks_per_second }
import ./rules/pull { Bearing, Pull, Speed, Yank }
import ./rules/review { Review }
import ./rules/scene { Scene, film }
import ./rules/score { Hints, stars_for }
import ./sound

// A real yank is over in half a second, so it's shown in slow motion while the dishes move.
const slow_motion = 0.3

const first_aim = Pull { bearing: 45, speed: 300 }

// The table's place in the menu.
pub var number = progress.first_unset()
pub live level = table_at(@number)

pub var phase = Phase.aiming
pub var aim = first_aim

// How many yanks at this table have been judged, and what came of the latest.
pub var yanks = 0
pub var review: Review? = none
pub var hints: Hints = 0

// The latest yank's scenes, and the tick that's on show.
var scenes = List<Scene>()
var playhead = 0.0

pub live scene = @scenes.get(@playhead.to_int_clamped(0, @scenes.size))
  else Scene { dishes: @level.dishes }

pub live last_tick = max(@scenes.size - 1, 0)
pub live is_rewound = @phase == :judged and @scene.tick < @last_tick
pub live is_won = @phase == :judged and @review?.is_perfect() == true

pub live stars = stars_for(@yanks, @hints)

pub fn sit_at(number: Int) {
  if number == @number { return take_aim(@aim) }

  // A yank that's still being shown has happened all the same.
  if @phase == :pulling { judge() }
  lay_again()
  @number = number
  @aim = first_aim
  @yanks = 0
  @review = none
  @hints = 0
}

// Taking aim lays the table again, if it has been pulled.
pub fn take_aim(pull: Pull) {
  if @phase == :pulling { return }
  lay_again()
  @aim = pull
}

pub fn set_bearing(bearing: Bearing) { take_aim(Pull { ..@aim, bearing }) }
pub fn set_speed(speed: Speed) { take_aim(Pull { ..@aim, speed }) }

pub fn take_hint() {
  if @phase == :pulling { return }
  @hints = Hints.of(@hints + 1) else return
  take_aim(
    if @hints == 1 { Pull { ..@aim, bearing: @level.solution.bearing } } else { @level.solution }
  )
}

pub fn rewind_to(tick: Int) {
  if @phase == :judged { @playhead = F64(tick.clamp(0, @last_tick)) }
}

fn lay_again() {
  @phase = :aiming
  @scenes = []
  @playhead = 0.0
}

pub fn yank() {
  if @phase != :aiming { return }
  @scenes = film(@level.dishes, Yank(@level.cloth, @aim))
  @phase = :pulling
  sound.play(:whoosh)
}

// What the main button does.
pub fn go_on() {
  match @phase {
    :aiming => yank()
    :pulling => return
    :judged => if @is_won { sit_at(progress.first_unset(start: @number + 1)) } else { lay_again() }
  }
}

task play {
  run while @phase == :pulling

  end = F64(@last_tick)
  var last_frame = await Window.next_frame()
  while @playhead < end {
    now = await Window.next_frame()

    // A hidden tab gets no frames, so a long gap counts as a short one.
    seconds = min(now - last_frame, 100.0) / 1000.0
    last_frame = now
    pace = if @scene.tick > 0 and @scene.is_calm() { 1.0 } else { slow_motion }

    shown = @scene.tick
    @playhead = min(@playhead + seconds * pace * F64(ticks_per_second), end)
    for cue in cues_in(@scenes[shown..=@scene.tick]) { sound.play(cue) }
  }

  judge()
  sound.play(if @is_won { :fanfare } else { :sigh })
}

fn judge() {
  ending = @scenes.last() else return
  @review = Review(@level, @aim, ending.dishes)
  @yanks += 1
  @phase = :judged
  if @is_won { progress.record(@level.name, @stars) }
}
