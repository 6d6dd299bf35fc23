import ./menu { levels }

// Table for One is set by 90° at 2.60 m/s.
const winning = Pull { bearing: 90, speed: 260 }
const too_fast = Pull { bearing: 90, speed: 400 }

type Step = aim_well | aim_badly | hint | yank | judge
type Steps = List<Step> where it.size <= 24

test "a sitting agrees with a plain tally, whatever order things are done in" (steps: Steps) {
  var sitting = Sitting(levels[0])
  var phase = Phase.aiming, aim = Pull { bearing: 45, speed: 300 }, hints = 0
  var made = List<Pull>()
  for step in steps + [:aim_well, :yank, :judge] {
    match step {
      :aim_well | :aim_badly => {
        pull = if step == :aim_well { winning } else { too_fast }
        sitting.take_aim(pull)
        if phase != :pulling { (phase, aim) = (:aiming, pull) }
      }
      :hint => {
        sitting.take_hint()
        if phase != :pulling and hints < 2 {
          hints += 1
          (phase, aim) = (:aiming, if hints == 1 { Pull { ..aim, bearing: 90 } } else { winning })
        }
      }
      :yank => {
        sitting.yank()
        if phase == :aiming { phase = :pulling }
      }
      :judge => {
        sitting.judge()
        if phase == :pulling {
          phase = :judged
          made.push(aim)
        }
      }
    }

    expect (sitting.phase, sitting.aim, sitting.hints) == (phase, aim, hints)
    expect sitting.yanks == made.size and sitting.review?.pull == made.last()
    expect sitting.is_won() == (phase == :judged and aim == winning)
  }
}

test "a win on the fourth yank, after a hint, earns its own table one star" {
  var sitting = Sitting(levels[0])
  sitting.take_hint()
  for pull in [too_fast, too_fast, too_fast, winning] {
    sitting.take_aim(pull)
    sitting.yank()
    sitting.judge()
  }

  var progress = Progress {}
  expect sitting.is_won()
  sitting.reward(edit progress)
  expect progress.best.size == 1 and progress.stars_at("Table for One") == 1
}
