// What's been spent at a table since it was last set, and its list of yanks.
import json { Json }
import ./attempt { Attempt, could_be_listed, most_listed }
import ./pull { Pull }
import ./snip { Snip }

// The first hint gives the direction, and the second the speed and any snips.
pub type Hints = Int where 0 <= it <= 2

// The private fields are the shape that's saved. Other files see a yank only as an Attempt.
pub type Tally {
  pub readonly yanks: Size = 0,
  pub readonly hints: Hints = 0,
  // The last yank, even if it's been forgotten. A save from before the list has only this, and a
  // build from before the list can't read a save without it.
  last_pull: Pull? = none,
  last_snips: List<Snip> = [],
  // A save from before the list has none, so read this through `attempts`.
  listed: List<Attempt>? = none,
} where (yanks == 0) == (last_pull is none) and could_be_listed(listed else [], yanks)

pub Tally is Json

pub fn Tally.new() -> Tally {
  claim result.yanks == 0 and result.hints == 0 and result.attempts() == []

  Tally {}
}

// The table's list of yanks, newest first.
pub fn Tally.attempts(self) -> List<Attempt> {
  claim result.size <= 10
  claim every i in 1..result.size { result[i - 1].number > result[i].number }

  // In a save from before the list, it begins with the last yank.
  claim if @listed is none and @last_pull is some(pull) {
    result == [Attempt { number: @yanks, pull, snips: @last_snips }]
  } else {
    result == (@listed else [])
  }

  if @listed is some(listed) { return listed }
  [Attempt { number: @yanks, pull: @last_pull else return [], snips: @last_snips }]
}

pub fn Tally.with_yank(self, pull: Pull, snips: [Snip]) -> Tally {
  // An older build finds the same yank that tops the list.
  claim result.last_pull == pull and result.last_snips == snips

  attempt = Attempt { number: @yanks + 1, pull, snips }
  earlier = @attempts()
  Tally {
    ..self,
    yanks: attempt.number,
    last_pull: pull,
    last_snips: snips,
    listed: [attempt] + earlier[..min(earlier.size, most_listed - 1)],
  }
}

pub fn Tally.without_row(self, dud: Attempt) -> Tally {
  Tally { ..self, listed: @attempts().filter(row => row != dud) }
}

// This is none if both hints have been taken already.
pub fn Tally.with_hint(self) -> Tally? {
  claim if @hints == 2 { result is none } else { result == Tally { ..self, hints: @hints + 1 } }

  Tally { ..self, hints: try Hints.of(@hints + 1) }
}
