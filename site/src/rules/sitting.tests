import ./menu { levels }

// Table for One is set by 90° at 2.60 m/s.
const winning = Pull { bearing: 90, speed: 260 }
const too_fast = Pull { bearing: 90, speed: 400 }

type Step = aim_well | aim_badly | hint | yank | judge | sit_again
type Steps = List<Step> where it.size <= 24

test "a sitting agrees with a plain tally, whatever order things are done in" (steps: Steps) {
  var progress = Progress()
  var sitting = Sitting(levels[0], progress)
  var phase = Phase.aiming, aim = Pull { bearing: 45, speed: 300 }, hints = 0, stars = 0
  var misses = List<Pull>()
  for step in steps + [:aim_well, :yank, :judge] {
    match step {
      :aim_well | :aim_badly => {
        pull = if step == :aim_well { winning } else { too_fast }
        sitting.take_aim(pull)
        if phase != :pulling { (phase, aim) = (:aiming, pull) }
      }
      :hint => {
        sitting.take_hint(edit progress)
        if phase != :pulling and hints < 2 {
          hints += 1
          (phase, aim) = (:aiming, if hints == 1 { Pull { ..aim, bearing: 90 } } else { winning })
        }
      }
      :yank => {
        sitting.yank()
        if phase == :aiming { phase = :pulling }
      }
      :judge => {
        sitting.judge(edit progress)
        if phase == :pulling {
          phase = :judged
          expect sitting.reported_tally(progress)
            == Tally { yanks: misses.size + 1, hints, last_pull: aim }
          if aim == winning {
            stars = max(stars, max(3 - misses.size / 3 - hints, 1))
            (misses, hints) = ([], 0)
          } else {
            misses.push(aim)
          }
        }
      }
      :sit_again => {
        sitting = Sitting(levels[0], progress)
        (phase, aim) = (:aiming, misses.last() else Pull { bearing: 45, speed: 300 })
      }
    }

    tally = Tally { yanks: misses.size, hints, last_pull: misses.last() }
    expect (sitting.phase, sitting.aim) == (phase, aim)
    expect progress.tally_at("Table for One") == tally
      and progress.stars_at("Table for One") == stars
    expect phase == :judged or sitting.reported_tally(progress) == tally
    expect sitting.is_won() == (phase == :judged and aim == winning)
  }
}

test "a win on the fourth yank, after a hint, earns its own table one star" {
  var progress = Progress()
  var sitting = Sitting(levels[0], progress)
  sitting.take_hint(edit progress)
  for pull in [too_fast, too_fast, too_fast, winning] {
    sitting.take_aim(pull)
    sitting.yank()
    sitting.judge(edit progress)
  }

  expect sitting.is_won()
  expect progress.best.size == 1 and progress.stars_at("Table for One") == 1
}
