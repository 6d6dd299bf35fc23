// Stars, and what a player has earned and spent at each table.
import json { Json }
import ./attempt { Attempt }
import ./pull { Pull }
import ./snip { Snip }
import ./tally { Hints, Tally }

pub type Stars = Int where 0 <= it <= 3

// The most yanks that earn three stars, and two.
pub const three_star_yanks = 3
pub const two_star_yanks = 6

// What setting the table on this yank earns. Each hint costs a star, but never the last one.
pub fn stars_for(yanks: Int, hints: Hints) -> Stars {
  claim result >= 1
  claim (result == 3) == (yanks <= 3 and hints == 0)
  claim (result >= 2) == ((yanks <= 3 and hints <= 1) or (yanks <= 6 and hints == 0))

  unaided = if yanks <= three_star_yanks { 3 } else if yanks <= two_star_yanks { 2 } else { 1 }
  max(unaided - hints, 1)
}

pub type Progress {
  pub readonly best: Map<Text, Stars> = Map(),
  pub readonly tallies: Map<Text, Tally> = Map(),
}
  // Only recording a win gives back a yank or a hint, or changes any stars.
  claim every method except [record] {
    @best == old @best and every name: Text {
      @tally_at(name).yanks >= (old self).tally_at(name).yanks
        and @tally_at(name).hints >= (old self).tally_at(name).hints
    }
  }
  // No row is ever altered, and none that has gone comes back: a new one is of a later yank.
  claim every method {
    every name: Text {
      every attempt in @attempts_at(name) {
        (old self).attempts_at(name).has(attempt)
          or attempt.number > (old self).tally_at(name).yanks
      }
    }
  }

pub Progress is Json

pub fn Progress.new() -> Progress { Progress {} }

pub fn Progress.tally_at(self, table_name: Str) -> Tally {
  claim if @tallies.has(table_name) {
    @tallies.get(table_name) == result
  } else {
    result == Tally()
  }

  @tallies.get(table_name) else Tally()
}

pub fn Progress.attempts_at(self, table_name: Str) -> List<Attempt> {
  @tally_at(table_name).attempts()
}

// Whether every other table has the stars and the tally that it had, if it had any.
pub spec fn differs_only_at(table_name: Str, now: Progress, was: Progress) -> Bool {
  every name: Text {
    name == table_name
      or (now.best.get(name) == was.best.get(name)
        and now.tallies.get(name) == was.tallies.get(name))
  }
}

pub fn Progress.count_yank(edit self, table_name: Str, pull: Pull, snips: [Snip]) {
  @tallies[table_name] = @tally_at(table_name).with_yank(pull, snips)
}

// The yank still counts, or forgetting would be a way to win back stars.
pub fn Progress.forget(edit self, table_name: Str, dud: Attempt) {
  claim @attempts_at(table_name) == (old self).attempts_at(table_name).filter(row => row != dud)
  claim @tally_at(table_name).yanks == (old self).tally_at(table_name).yanks
    and @tally_at(table_name).hints == (old self).tally_at(table_name).hints
  claim differs_only_at(table_name, self, old self)

  @tallies[table_name] = @tally_at(table_name).without_row(dud)
}

// Returns false if both hints have been taken already.
pub fn Progress.count_hint(edit self, table_name: Str) -> Bool {
  hinted = @tally_at(table_name).with_hint() else return false
  @tallies[table_name] = hinted
  true
}

pub fn Progress.stars_at(self, table_name: Str) -> Stars {
  claim if @best.has(table_name) { @best.get(table_name) == result } else { result == 0 }

  @best.get(table_name) else 0
}

// A win ends its table's count.
pub fn Progress.record(edit self, table_name: Str, stars: Stars) {
  claim @stars_at(table_name) == max(stars, old @stars_at(table_name))
  claim @tally_at(table_name) == Tally()

  // Playing again never costs a star, here or at any other table.
  claim every name, earned in old @best { @stars_at(name) >= earned }

  // Nor does it earn one, or end a count, at any other table.
  claim differs_only_at(table_name, self, old self)

  @best[table_name] = max(stars, @stars_at(table_name))
  _ = @tallies.swap_remove(table_name)
}
