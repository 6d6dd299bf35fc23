// The state of the table that's being played.
import ./cues { cues_in }
import ./progress
import ./rules/attempt { Attempt }
import ./rules/menu { name_of, table_at }
import ./rules/physics { ticks_per_second }
import ./rules/pull { Bearing, Pull, Speed }
import ./rules/scene { Scene }
import ./rules/sitting { Sitting, review_again }
import ./rules/snip { Snip }
import ./sound

// A real yank is over in half a second, so it's shown in slow motion while the dishes move.
const slow_motion = 0.3

// The table's place in the menu.
pub var number = progress.first_unset()

var sitting = Sitting(table_at(@number), progress.current)

pub live level = @sitting.level
pub live phase = @sitting.phase
pub live aim = @sitting.aim
pub live snips = @sitting.snips
pub live snips_left = @sitting.snips_left()
pub live is_won = @sitting.is_won()

// Whether the scissors are on.
pub var is_cutting = false

// What the next yank starts from, including whatever another tab has spent here.
pub live tally = progress.current.tally_at(@level.name)

pub live attempts = @tally.attempts()

// The head waiter's snips, from the second hint until the table is set.
pub live hinted_snips = if @tally.hints == 2 { @level.his_snips } else { [] }

// What the applause is about.
pub live judged = @sitting.judged

// What the report and the crosses are about.
pub live reported = @sitting.reported(progress.current)
pub live review = @reported.map(attempt => review_again(@level, attempt))

// The tick of the latest yank that's on show.
var playhead = 0.0

pub live scene = @sitting.scenes.get(@playhead.to_int_clamped(0, @sitting.scenes.size))
  else Scene { dishes: @level.dishes }

pub live last_tick = max(@sitting.scenes.size - 1, 0)
pub live is_rewound = @phase == :judged and @scene.tick < @last_tick

tested claim @level.name == name_of(@number)

// Unless the player has gone back through a yank, the dishes on show are the ones that were judged.
tested claim @phase != :judged or @is_rewound or @review?.dishes == @scene.dishes

pub fn sit_at(number: Int) {
  if number == @number { return take_aim(@aim) }

  // A yank that's still being shown has happened all the same.
  if @phase == :pulling { judge() }
  @number = number
  @is_cutting = false
  @sitting = Sitting(table_at(number), progress.current)
}

pub fn take_aim(pull: Pull) { @sitting.take_aim(pull) }
pub fn set_bearing(bearing: Bearing) { take_aim(Pull { ..@aim, bearing }) }
pub fn set_speed(speed: Speed) { take_aim(Pull { ..@aim, speed }) }

// Taking up the scissors lays the table again, so that there's a cloth to cut.
pub fn toggle_cutting() {
  @is_cutting = not @is_cutting
  if @is_cutting { take_aim(@aim) }
}

pub fn cut(snip: Snip) { @sitting.cut(snip) }
pub fn move_snip(number: Int, to: Snip) { @sitting.move_snip(number, to) }
pub fn mend(number: Int) { @sitting.mend(number) }

pub fn recall(attempt: Attempt) { @sitting.recall(attempt) }
pub fn forget(dud: Attempt) { @sitting = progress.forget(@sitting, dud) }

pub fn take_hint() { @sitting = progress.take_hint(@sitting) }

pub fn rewind_to(tick: Int) {
  if @phase == :judged { @playhead = F64(tick.clamp(0, @last_tick)) }
}

pub fn yank() {
  if @phase != :aiming { return }
  @sitting.yank()
  @playhead = 0.0
  sound.play(:whoosh)
}

// What the main button does.
pub fn go_on() {
  match @phase {
    :aiming => yank()
    :pulling => return
    :judged => if @is_won {
      sit_at(progress.first_unset(start: @number + 1))
    } else {
      take_aim(@aim)
    }
  }
}

task play {
  run while @phase == :pulling

  end = F64(@last_tick)
  var last_frame = await Window.next_frame()
  while @playhead < end {
    now = await Window.next_frame()

    // A hidden tab gets no frames, so a long gap counts as a short one.
    seconds = min(now - last_frame, 100.0) / 1000.0
    last_frame = now
    pace = if @scene.tick > 0 and @scene.is_calm() { 1.0 } else { slow_motion }

    shown = @scene.tick
    @playhead = min(@playhead + seconds * pace * F64(ticks_per_second), end)
    for cue in cues_in(@sitting.scenes[shown..=@scene.tick]) { sound.play(cue) }
  }

  judge()
  sound.play(if @is_won { :fanfare } else { :sigh })
}

// A page that's hidden gets no frames and may never come back, so its yank is judged at once.
task judge_on_leaving {
  run while @phase == :pulling

  await Window.wait_for(["visibilitychange", "pagehide"])
  @playhead = F64(@last_tick)
  judge()
}

task follow_other_tabs {
  run while @sitting.shows_a_forgotten_yank(progress.current)

  take_aim(@aim)
}

fn judge() { @sitting = progress.judge(@sitting) }
