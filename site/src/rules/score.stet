// Stars, and the best that a player has earned at each table.
import json { Json }

pub type Stars = Int where 0 <= it <= 3

// The most yanks that earn three stars, and two.
pub const three_star_yanks = 3
pub const two_star_yanks = 6

// The first hint gives the direction, and the second the speed.
pub type Hints = Int where 0 <= it <= 2

// What setting the table on this yank earns. Each hint costs a star, but never the last one.
pub fn stars_for(yanks: Int, hints: Hints) -> Stars {
  claim result >= 1
  claim (result == 3) == (yanks <= 3 and hints == 0)
  claim (result >= 2) == ((yanks <= 3 and hints <= 1) or (yanks <= 6 and hints == 0))

  unaided = if yanks <= three_star_yanks { 3 } else if yanks <= two_star_yanks { 2 } else { 1 }
  max(unaided - hints, 1)
}

pub data Progress { best: Map<Text, Stars> = Map() }
pub Progress is Json

pub fn Progress.stars_at(self, table_name: Str) -> Stars {
  claim if @best.has(table_name) { @best.get(table_name) == result } else { result == 0 }

  @best.get(table_name) else 0
}

pub fn Progress.record(edit self, table_name: Str, stars: Stars) {
  claim @stars_at(table_name) == max(stars, old @stars_at(table_name))

  // Playing again never costs a star, here or at any other table.
  claim every name, earned in old @best { @stars_at(name) >= earned }

  // Nor does it earn one at any other table, whether or not that has been played.
  claim every name: Text {
    name == table_name or @best.get(name) == (old @best).get(name)
  }

  @best[table_name] = max(stars, @stars_at(table_name))
}
