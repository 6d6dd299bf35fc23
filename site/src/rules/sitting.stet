// One visit to a table: the aim, the snips, and the yank that's on it. Yanks and hints are counted
// in the player's Progress, which outlasts the visit.
import ./attempt { Attempt }
import ./level { Level }
import ./place { are_all_filled, is_properly_set }
import ./pull { Pull, Yank }
import ./review { Review, review_of }
import ./scene { Scene, film, outcome }
import ./score { Progress, differs_only_at, stars_for }
import ./snip { Snip, snipped }
import ./tally { Hints, Tally }

pub type Phase = aiming | pulling | judged

const first_aim = Pull { bearing: 45, speed: 300 }

// A yank, and the hints that had been taken when it was judged.
pub data Judged { yank: Attempt, hints: Hints }

pub type Sitting {
  pub readonly level: Level,
  pub readonly phase: Phase = :aiming,
  pub readonly aim: Pull,
  pub readonly snips: List<Snip>,
  // The latest yank's scenes, until the table is laid again.
  pub readonly scenes: List<Scene> = [],
  // That yank, once it's been judged. A win empties the table's list, but is still on show.
  pub readonly judged: Judged? = none,
  // The yank to keep on show for as long as it's listed, until another is judged.
  pub readonly recalled: Attempt? = none,
}
  // What's played is this table's dishes and cloth, less no more snips than it allows, pulled the
  // way that the player aimed.
  claim @snips.size <= @level.his_snips.size
  claim @scenes.is_empty() == (@phase == :aiming)
  claim @phase == :aiming
    or @scenes == film(@level.dishes, Yank(snipped(@level.cloth, @snips), @aim))
  claim if @phase == :judged {
    @judged?.yank.pull == @aim and @judged?.yank.snips == @snips
  } else {
    @judged is none
  }
  claim every method { @level == old @level }
  // Aiming, yanking and judging leave the snips alone.
  claim every method except [cut, move_snip, mend, take_hint, recall] { @snips == old @snips }
  // A yank that's been gone back to stays on show while the player aims, cuts and takes hints.
  claim every method except [recall, forget, judge] { @recalled == old @recalled }

// The table is laid, and aimed and cut as the newest yank in its list was.
pub fn Sitting.new(take level: Level, progress: Progress) -> Sitting {
  claim result.level == level and result.phase == :aiming
  claim result.reported(progress) == progress.attempts_at(level.name).first()
  claim if progress.attempts_at(level.name).first() is some(newest) {
    result.aim == newest.pull and result.snips == level.allowed(newest.snips)
  } else {
    result.aim == Pull { bearing: 45, speed: 300 } and result.snips == []
  }

  attempts = progress.attempts_at(level.name)
  newest = attempts.first() else return Sitting { aim: first_aim, snips: [], level }
  Sitting { aim: newest.pull, snips: level.allowed(newest.snips), level }
}

// The yank that the report and the crosses are about.
pub fn Sitting.reported(self, progress: Progress) -> Attempt? {
  // Until a yank is judged, it's one that's listed: the one that was gone back to, or else the
  // newest.
  spec listed = progress.attempts_at(@level.name)
  claim if @phase != :judged {
    result
      == if @recalled is some(attempt) and listed.has(attempt) { @recalled } else { listed.first() }
  }

  // Once a yank is judged, the review is of that one, and is perfect just when it has won.
  claim if @phase == :judged {
    result?.number == @judged?.yank.number
      and result?.pull == @aim
      and result?.snips == @snips
      and if review_of(@level, @aim, @snips) returns review {
        review.dishes == @scenes[@scenes.size - 1].dishes
          and review.is_perfect() == has_set_the_table(self)
      }
  }

  if @judged is some(judged) { return judged.yank }
  attempts = progress.attempts_at(@level.name)
  if @recalled is some(attempt) and attempts.has(attempt) { attempt } else { attempts.first() }
}

// Whether the dishes on show are those of a miss that another tab has since taken off the list.
// Setting the table there doesn't count: that starts the numbers again.
pub fn Sitting.shows_a_forgotten_yank(self, progress: Progress) -> Bool {
  shown = @judged?.yank else return false
  tally = progress.tally_at(@level.name)
  not @is_won() and shown.number <= tally.yanks and not tally.attempts().has(shown)
}

// The review goes by the pull and the snips that the yank had.
pub fn review_again(level: Level, attempt: Attempt) -> Review {
  claim if attempt.snips.size <= level.most_snips() {
    result == review_of(level, attempt.pull, attempt.snips)
  }

  review_of(level, attempt.pull, level.allowed(attempt.snips))
}

// A row needs just this. A whole review plays up to three more yanks to find its advice.
pub fn count_in_place(level: Level, attempt: Attempt) -> Int {
  claim if review_again(level, attempt) returns review { result == review.served_count() }

  dishes = outcome(level.dishes, level.yank(attempt.pull, level.allowed(attempt.snips)))
  level.places.count(place => place.verdict(dishes) == :served)
}

pub fn Sitting.is_won(self) -> Bool {
  claim result == has_set_the_table(self)
  claim if @level.is_set_by(@aim, @snips) returns is_set {
    result == (@phase == :judged and is_set)
  }

  @phase == :judged and is_properly_set(@level.places, @scenes[@scenes.size - 1].dishes)
}

// Whether a yank has been judged, and its last scene has every place properly filled.
pub spec fn has_set_the_table(sitting: Sitting) -> Bool {
  sitting.phase == :judged
    and sitting.scenes.last() is some(ending)
    and are_all_filled(sitting.level.places, ending.dishes)
}

// Taking aim lays the table again, if it has been pulled.
pub fn Sitting.take_aim(edit self, pull: Pull) {
  claim if old @phase == :pulling { self == old self } else { @phase == :aiming and @aim == pull }

  if @phase == :pulling { return }
  @phase = :aiming
  @scenes = []
  @judged = none
  @aim = pull
}

pub fn Sitting.snips_left(self) -> Int { @level.most_snips() - @snips.size }

// Whether the table is laid and aimed as it was, and cut like this.
spec fn is_recut(now: Sitting, was: Sitting, snips: [Snip]) -> Bool {
  now.phase == :aiming and now.aim == was.aim and now.snips == snips
}

// These three are never given the player's Progress, so they can't spend or give back anything.
pub fn Sitting.cut(edit self, snip: Snip) {
  claim if old @phase == :pulling or old @snips.size == @level.his_snips.size {
    self == old self
  } else {
    is_recut(self, old self, old @snips + [snip])
  }

  if @phase == :pulling or @snips_left() == 0 { return }
  @take_aim(@aim)
  @snips.push(snip)
}

pub fn Sitting.move_snip(edit self, number: Int, to: Snip) {
  require 0 <= number < @snips.size
  claim if old @phase == :pulling {
    self == old self
  } else {
    is_recut(self, old self, (old @snips)[..number] + [to] + (old @snips)[number + 1..])
  }

  if @phase == :pulling { return }
  @take_aim(@aim)
  @snips[number] = to
}

pub fn Sitting.mend(edit self, number: Int) {
  require 0 <= number < @snips.size
  claim if old @phase == :pulling {
    self == old self
  } else {
    is_recut(self, old self, (old @snips)[..number] + (old @snips)[number + 1..])
  }

  if @phase == :pulling { return }
  @take_aim(@aim)
  _ = @snips.remove(number)
}

// Goes back to a yank in the list. Nothing is pulled, spent or saved.
pub fn Sitting.recall(edit self, attempt: Attempt) {
  claim if old @phase == :pulling {
    self == old self
  } else {
    @phase == :aiming and @aim == attempt.pull and @snips == @level.allowed(attempt.snips)
  }

  claim every progress: Progress {
    if old @phase != :pulling and progress.attempts_at(@level.name).has(attempt) {
      @reported(progress) == attempt
    }
  }

  if @phase == :pulling { return }
  @take_aim(attempt.pull)
  @snips = @level.allowed(attempt.snips)
  @recalled = attempt
}

pub fn Sitting.forget(edit self, dud: Attempt, edit progress: Progress) {
  spec name = old @level.name
  spec was = (old progress).tally_at(name)
  claim differs_only_at(name, progress, old progress) and progress.best == old progress.best

  // It neither gives back nor spends a yank or a hint.
  claim progress.tally_at(name).yanks == was.yanks and progress.tally_at(name).hints == was.hints

  // Just that row goes, and the table is laid with the aim and the snips that it has.
  claim if old @phase == :pulling {
    self == old self and progress == old progress
  } else {
    progress.attempts_at(name) == was.attempts().filter(row => row != dud)
      and is_recut(self, old self, old @snips)
      and @reported(progress) != dud
  }

  // The yank on show stays if it's still listed, and otherwise the newest takes its place.
  spec shown = (old self).reported(old progress)
  claim if old @phase != :pulling {
    @reported(progress)
      == if shown is some(row) and row != dud and was.attempts().has(row) {
        shown
      } else {
        progress.attempts_at(name).first()
      }
  }

  if @phase == :pulling { return }
  @recalled = @reported(progress)
  @take_aim(@aim)
  progress.forget(@level.name, dud)
}

pub fn Sitting.take_hint(edit self, edit progress: Progress) {
  spec was = (old progress).tally_at(old @level.name)
  claim differs_only_at(@level.name, progress, old progress) and progress.best == old progress.best

  // Each hint is counted. The first gives the head waiter's direction, and the second his whole
  // pull and his snips.
  claim if old @phase == :pulling or was.hints == 2 {
    self == old self and progress == old progress
  } else {
    progress.tally_at(@level.name) == was.with_hint()
      and progress.tally_at(@level.name).hints == was.hints + 1
      and @phase == :aiming
      and @aim.bearing == @level.solution.bearing
      and @aim.speed == if was.hints == 0 { old @aim.speed } else { @level.solution.speed }
      and @snips == if was.hints == 0 { old @snips } else { @level.his_snips }
  }

  if @phase == :pulling or not progress.count_hint(@level.name) { return }
  is_first = progress.tally_at(@level.name).hints == 1
  @take_aim(
    if is_first { Pull { ..@aim, bearing: @level.solution.bearing } } else { @level.solution }
  )
  if not is_first { @snips = @level.his_snips }
}

pub fn Sitting.yank(edit self) {
  claim if old @phase == :aiming { @phase == :pulling } else { self == old self }
  claim @aim == old @aim

  if @phase != :aiming { return }
  @scenes = film(@level.dishes, @level.yank(@aim, @snips))
  @phase = :pulling
}

pub fn Sitting.judge(edit self, edit progress: Progress) {
  spec name = old @level.name
  spec was = (old progress).tally_at(name)
  claim @aim == old @aim and differs_only_at(name, progress, old progress)

  // Each yank is counted once.
  claim if old @phase == :pulling {
    @phase == :judged
      and @judged?.yank.number == was.yanks + 1
      and @judged?.hints == was.hints
      and @recalled is none
  } else {
    self == old self and progress == old progress
  }

  // A win earns the stars for all that was spent on it, and ends the count. A miss does neither.
  claim if old @phase == :pulling and has_set_the_table(self) {
    progress.stars_at(name)
        == max(stars_for(was.yanks + 1, was.hints), (old progress).stars_at(name))
      and progress.tally_at(name) == Tally()
  }

  claim if old @phase == :pulling and not has_set_the_table(self) {
    progress.best == old progress.best
      and progress.tally_at(name) == was.with_yank(@aim, @snips)
      and progress.tally_at(name).yanks == was.yanks + 1
      and progress.tally_at(name).hints == was.hints
  }

  // A miss goes to the top of the list, with the pull and snips that it had, above the newest nine.
  claim if old @phase == :pulling and not has_set_the_table(self) {
    progress.attempts_at(name)
      == [Attempt { number: was.yanks + 1, pull: @aim, snips: @snips }]
        + was.attempts()[..min(was.attempts().size, 9)]
  }

  if @phase != :pulling { return }
  progress.count_yank(@level.name, @aim, @snips)
  tally = progress.tally_at(@level.name)
  @judged = Judged { yank: tally.attempts()[0], hints: tally.hints }
  @recalled = none
  @phase = :judged
  if @is_won() {
    progress.record(@level.name, stars_for(tally.yanks, tally.hints))
  }
}
