import ./menu { levels }
import ./pull { Bearing }
import ./tally { last_snips_of, tally_of }

// Table for One is set by 90° at 2.60 m/s.
const winning = Pull { bearing: 90, speed: 260 }
const too_fast = Pull { bearing: 90, speed: 400 }

type Step = aim_well | aim_badly | hint | yank | judge | sit_again
type Steps = List<Step> where it.size <= 24

test "a sitting agrees with a plain tally, whatever order things are done in" (steps: Steps) {
  var progress = Progress()
  var sitting = Sitting(levels[0], progress)
  var phase = Phase.aiming, aim = Pull { bearing: 45, speed: 300 }, hints = 0, stars = 0
  var misses = List<Pull>()
  for step in steps + [:aim_well, :yank, :judge] {
    match step {
      :aim_well | :aim_badly => {
        pull = if step == :aim_well { winning } else { too_fast }
        sitting.take_aim(pull)
        if phase != :pulling { (phase, aim) = (:aiming, pull) }
      }
      :hint => {
        sitting.take_hint(edit progress)
        if phase != :pulling and hints < 2 {
          hints += 1
          (phase, aim) = (:aiming, if hints == 1 { Pull { ..aim, bearing: 90 } } else { winning })
        }
      }
      :yank => {
        sitting.yank()
        if phase == :aiming { phase = :pulling }
      }
      :judge => {
        sitting.judge(edit progress)
        if phase == :pulling {
          phase = :judged
          latest = Attempt { number: misses.size + 1, pull: aim }
          expect sitting.judged == Judged { yank: latest, hints }
          expect sitting.reported(progress) == latest
          if aim == winning {
            stars = max(stars, max(3 - misses.size / 3 - hints, 1))
            (misses, hints) = ([], 0)
          } else {
            misses.push(aim)
          }
        }
      }
      :sit_again => {
        sitting = Sitting(levels[0], progress)
        (phase, aim) = (:aiming, misses.last() else Pull { bearing: 45, speed: 300 })
      }
    }

    tally = tally_of(misses, hints)
    expect (sitting.phase, sitting.aim) == (phase, aim)
    expect progress.tally_at("Table for One") == tally
      and progress.stars_at("Table for One") == stars
    expect phase == :judged
      or sitting.reported(progress)
        == misses.last().map(pull => Attempt { number: misses.size, pull })
    expect sitting.is_won() == (phase == :judged and aim == winning)
  }
}

test "a win on the fourth yank, after a hint, earns its own table one star" {
  var progress = Progress()
  var sitting = Sitting(levels[0], progress)
  sitting.take_hint(edit progress)
  for pull in [too_fast, too_fast, too_fast, winning] {
    sitting.take_aim(pull)
    sitting.yank()
    sitting.judge(edit progress)
  }

  expect sitting.is_won()
  expect progress.best.size == 1 and progress.stars_at("Table for One") == 1
}

// Stand Easy is set by its pull with both of the first two spots cut. The third does no good.
const spots = [Snip { x: 50, y: 0 }, Snip { x: 50, y: 32 }, Snip { x: -70, y: 0 }]

type Spot = Int where 0 <= it <= 2
type Slot = Int where 0 <= it <= 1
type Move = cut(Spot) | move(Slot, Spot) | mend(Slot) | hint | yank | judge | sit_again
type Moves = List<Move> where it.size <= 24

test "snips agree with a plain list, whatever order things are done in" (moves: Moves) {
  stand_easy = levels[13]
  var progress = Progress()
  var sitting = Sitting(stand_easy, progress)
  var phase = Phase.aiming, snips = List<Snip>(), yanked = List<Snip>(), yanks = 0, hints = 0
  for move in moves + [:yank, :judge, :sit_again] {
    is_free = phase != :pulling
    match move {
      :cut(spot) => {
        sitting.cut(spots[spot])
        if is_free and snips.size < 2 { (phase, snips) = (:aiming, snips + [spots[spot]]) }
      }
      :move(slot, spot) => if slot < snips.size {
        sitting.move_snip(slot, spots[spot])
        if is_free { (phase, snips[slot]) = (:aiming, spots[spot]) }
      }
      :mend(slot) => if slot < snips.size {
        sitting.mend(slot)
        if is_free {
          (phase, snips) = (:aiming, snips[..slot] + snips[slot + 1..])
        }
      }
      :hint => {
        sitting.take_hint(edit progress)
        if is_free and hints < 2 {
          (phase, hints) = (:aiming, hints + 1)
          if hints == 2 { snips = [spots[0], spots[1]] }
        }
      }
      :yank => {
        if phase == :aiming {
          sitting.take_aim(stand_easy.solution)
          phase = :pulling
        }

        sitting.yank()
      }
      :judge => {
        sitting.judge(edit progress)
        if phase == :pulling {
          (phase, yanks, yanked) = (:judged, yanks + 1, snips)
          expect sitting.is_won() == (snips.has(spots[0]) and snips.has(spots[1]))
          expect sitting.reported(progress)?.snips == snips
          if sitting.is_won() { (yanks, hints, yanked) = (0, 0, []) }
        }
      }
      :sit_again => {
        sitting = Sitting(stand_easy, progress)
        (phase, snips) = (:aiming, yanked)
      }
    }

    tally = progress.tally_at("Stand Easy")
    expect (sitting.phase, sitting.snips) == (phase, snips)
    expect (tally.yanks, tally.hints, last_snips_of(tally)) == (yanks, hints, yanked)
  }
}

test "a table with no scissors can't be cut" {
  var sitting = Sitting(levels[0], Progress())
  sitting.cut(spots[0])
  expect sitting.snips == []
}

test "a save with too many snips gives just as many as the table allows" {
  var progress = Progress()
  progress.count_yank("First Cut", winning, spots)
  expect Sitting(levels[12], progress).snips == [spots[0]]
}

test "going back to a yank with too many saved snips gives just as many as the table allows" {
  var sitting = Sitting(levels[12], Progress())
  sitting.recall(Attempt { number: 1, pull: winning, snips: spots })
  expect sitting.snips == [spots[0]]
}

// A list as README.md has it, with the table that it's at. No pull here is slow enough to win.
data Model {
  phase: Phase = :aiming,
  aim: Pull = Pull { bearing: 45, speed: 300 },
  snips: List<Snip> = [],
  yanks: Size = 0,
  rows: List<Attempt> = [],
  shown: Attempt? = none,
}

fn Model.go_back_to(edit self, row: Attempt) {
  (@phase, @aim, @snips, @shown) = (:aiming, row.pull, row.snips, row)
}

fn Model.miss(edit self) {
  @yanks += 1
  row = Attempt { number: @yanks, pull: @aim, snips: @snips }
  @rows.insert(0, row)
  @rows.truncate(10)
  (@phase, @shown) = (:judged, row)
}

fn Model.forget(edit self, row: Int) {
  if @shown == @rows.remove(row) { @shown = @rows.first() }
  @phase = :aiming
}

fn Model.sit_again(edit self) {
  self = Model { yanks: @yanks, rows: @rows }
  if @rows.first() is some(newest) { @go_back_to(copy newest) }
}

type Row = Int where 0 <= it <= 9
type Errand = aim(Bearing) | cut(Spot) | yank | judge | press(Row) | forget(Row) | sit_again
type Errands = List<Errand> where it.size <= 24

test "the list agrees with a plain one, whatever order things are done in" (
  head_start: Row,
  errands: Errands,
) {
  stand_easy = levels[13]
  var progress = Progress(), model = Model {}
  progress.count_yank("First Cut", too_fast, [spots[2]])
  elsewhere = progress.tally_at("First Cut")
  for bearing in 0..head_start {
    model.aim = Pull { bearing, speed: 450 }
    model.miss()
    progress.count_yank("Stand Easy", model.aim, [])
  }

  var sitting = Sitting(stand_easy, progress)
  model.sit_again()
  for errand in errands + [:yank, :judge, :press(1), :forget(0), :sit_again] {
    is_free = model.phase != :pulling
    match errand {
      :aim(bearing) => {
        sitting.take_aim(Pull { bearing, speed: 450 })
        if is_free {
          (model.phase, model.aim) = (:aiming, Pull { bearing, speed: 450 })
        }
      }
      :cut(spot) => {
        sitting.cut(spots[spot])
        if is_free and model.snips.size < 2 {
          (model.phase, model.snips) = (:aiming, model.snips + [spots[spot]])
        }
      }
      :yank => {
        sitting.yank()
        if model.phase == :aiming { model.phase = :pulling }
      }
      :judge => {
        sitting.judge(edit progress)
        if not is_free { model.miss() }
      }
      :press(row) => if row < model.rows.size {
        sitting.recall(model.rows[row])
        if is_free { model.go_back_to(copy model.rows[row]) }
      }
      :forget(row) => if row < model.rows.size {
        sitting.forget(model.rows[row], edit progress)
        if is_free { model.forget(row) }
      }
      :sit_again => {
        sitting = Sitting(stand_easy, progress)
        model.sit_again()
      }
    }

    expect model == Model {
      phase: sitting.phase,
      aim: sitting.aim,
      snips: sitting.snips,
      yanks: progress.tally_at("Stand Easy").yanks,
      rows: progress.attempts_at("Stand Easy"),
      shown: sitting.reported(progress),
    }

    expect progress.tally_at("First Cut") == elsewhere
  }
}

test "a win on the fourth yank earns two stars, even if the other three were forgotten" {
  var progress = Progress()
  var sitting = Sitting(levels[0], progress)
  for pull in [too_fast, too_fast, too_fast, winning] {
    if sitting.reported(progress) is some(dud) { sitting.forget(dud, edit progress) }
    expect progress.attempts_at("Table for One") == []
    sitting.take_aim(pull)
    sitting.yank()
    sitting.judge(edit progress)
  }

  expect progress.stars_at("Table for One") == 2
}
