// A player's time at one table: the aim, the yanks that have been made, and what they've earned.
import ./level { Level }
import ./place { are_all_filled }
import ./pull { Pull, Yank }
import ./review { Review }
import ./scene { Scene, film, outcome }
import ./score { Hints, Progress, stars_for }

pub type Phase = aiming | pulling | judged

const first_aim = Pull { bearing: 45, speed: 300 }

pub type Sitting {
  pub readonly level: Level,
  pub readonly phase: Phase = :aiming,
  pub readonly aim: Pull = first_aim,
  // The latest yank's scenes, until the table is laid again.
  pub readonly scenes: List<Scene> = [],
  // How many yanks have been judged, and what came of the latest.
  pub readonly yanks: Int = 0,
  pub readonly review: Review? = none,
  pub readonly hints: Hints = 0,
}
  // What's played is this table's dishes and cloth, pulled the way that the player aimed.
  claim @scenes.is_empty() == (@phase == :aiming)
  claim @phase == :aiming or @scenes == film(@level.dishes, Yank(@level.cloth, @aim))
  // A review is of a whole yank at this table, and is perfect just when that set it.
  claim if @review is some(review) {
    review == Review(@level, review.pull, outcome(@level.dishes, Yank(@level.cloth, review.pull)))
      and review.is_perfect() == are_all_filled(@level.places, review.dishes)
  }
  // Once a yank is judged, the review is of that one.
  claim if @phase == :judged {
    @review is some(review)
      and review.pull == @aim
      and review.dishes == @scenes[@scenes.size - 1].dishes
  }
  claim @yanks >= 0 and (@yanks == 0) == (@review is none)
  // Nothing takes back a yank or a hint, or changes the table.
  claim every method {
    @level == old @level and @yanks >= old @yanks and @hints >= old @hints
  }

pub fn Sitting.new(take level: Level) -> Sitting {
  claim result.level == level
    and result.phase == :aiming
    and result.yanks == 0
    and result.hints == 0

  Sitting { level }
}

pub fn Sitting.is_won(self) -> Bool {
  claim result == has_set_the_table(self)
  claim if @level.is_set_by(@aim) returns is_set { result == (@phase == :judged and is_set) }

  @phase == :judged and @review?.is_perfect() == true
}

// Whether a yank has been judged, and its last scene has every place properly filled.
pub spec fn has_set_the_table(sitting: Sitting) -> Bool {
  sitting.phase == :judged
    and sitting.scenes.last() is some(ending)
    and are_all_filled(sitting.level.places, ending.dishes)
}

// Taking aim lays the table again, if it has been pulled.
pub fn Sitting.take_aim(edit self, pull: Pull) {
  claim if old @phase == :pulling { self == old self } else { @phase == :aiming and @aim == pull }
  claim @yanks == old @yanks and @hints == old @hints and @review == old @review

  if @phase == :pulling { return }
  @phase = :aiming
  @scenes = []
  @aim = pull
}

pub fn Sitting.take_hint(edit self) {
  // Each hint is counted. The first gives the head waiter's direction, and the second his whole
  // pull.
  claim if old @phase == :pulling or old @hints == 2 {
    self == old self
  } else {
    @hints == old @hints + 1
      and @phase == :aiming
      and @aim.bearing == @level.solution.bearing
      and @aim.speed == if @hints == 1 { old @aim.speed } else { @level.solution.speed }
  }

  claim @yanks == old @yanks

  if @phase == :pulling { return }
  @hints = Hints.of(@hints + 1) else return
  @take_aim(
    if @hints == 1 { Pull { ..@aim, bearing: @level.solution.bearing } } else { @level.solution }
  )
}

pub fn Sitting.yank(edit self) {
  claim if old @phase == :aiming { @phase == :pulling } else { self == old self }
  claim @aim == old @aim and @yanks == old @yanks and @hints == old @hints

  if @phase != :aiming { return }
  @scenes = film(@level.dishes, Yank(@level.cloth, @aim))
  @phase = :pulling
}

// Each yank is counted once.
pub fn Sitting.judge(edit self) {
  claim if old @phase == :pulling {
    @phase == :judged and @yanks == old @yanks + 1
  } else {
    self == old self
  }

  claim @aim == old @aim and @hints == old @hints

  if @phase != :pulling { return }
  @review = Review(@level, @aim, @scenes[@scenes.size - 1].dishes)
  @yanks += 1
  @phase = :judged
}

// Records the stars that a win has earned, under its own table's name.
pub fn Sitting.reward(self, edit progress: Progress) {
  proved require has_set_the_table(self)
  claim progress.stars_at(@level.name)
    == max(stars_for(@yanks, @hints), old progress.stars_at(@level.name))
  claim every name: Text {
    name == @level.name or progress.best.get(name) == (old progress.best).get(name)
  }

  progress.record(@level.name, stars_for(@yanks, @hints))
}
